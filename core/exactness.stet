// Says which fields have the same whole path, nested or flattened, as "billing.zip" and
// "Billing Zip" do.

import ./pairing { Pair }
import ./paths { PlainName }
import ./schema { Schema }
import ./words

// Paths that are written alike have the same numbers, in either schema.
type WholePath {
  // This goes by the letters, digits and signs.
  wording: Size,
  // This goes by all that tells saved names apart.
  detail: Size,
}

// A field with a blank name has no path here, since it matches nothing by its wording.
pub type Exactness { sources: List<WholePath?>, targets: List<WholePath?> }

pub fn Exactness.new(source: Schema, target: Schema) -> Exactness {
  var numbers = Numbers {}
  sources = numbers.paths_of(source)
  Exactness { sources, targets: numbers.paths_of(target) }
}

// Whether a pair is an exact match, and another isn't as exact.
pub fn Exactness.prefers(self, pair: Pair, other: Pair) -> Bool { @degree(pair) > @degree(other) }

fn Exactness.degree(self, pair: Pair) -> Int {
  (some(a), some(b)) = (@sources[pair.source], @targets[pair.target]) else return 0
  if a == b { 2 } else if a.wording == b.wording { 1 } else { 0 }
}

type Numbers { wordings: Map<(Text, Text), Size> = Map(), details: Map<PlainName, Size> = Map() }

fn Numbers.paths_of(edit self, schema: Schema) -> List<WholePath?> {
  var found = List<WholePath?>(), letters = List<Text>()
  for id, field in schema.fields {
    own = PlainName(field.name)
    outer: Str = if field.parent is some(group) { letters[group] } else { "" }
    letters.push(words.run_together([outer, own.letters]))

    whole = PlainName(schema.label(id))
    path = WholePath {
      wording: @wordings.get_or_insert((letters[id], whole.signs), @wordings.size),
      detail: @details.get_or_insert(whole, @details.size),
    }

    found.push(if own.letters.is_empty() and own.signs.is_empty() { none } else { path })
  }

  found
}
