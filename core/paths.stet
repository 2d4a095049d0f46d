// Finds a field by the path that it had in an earlier schema, however its names are written now.

import unicode
import ./schema { FieldId, Schema }
import ./words

// What's left of a name without its case, accents, spaces and punctuation. A stored memory may hold
// any two names that this tells apart, so it must never come to tell fewer apart.
pub type PlainName {
  pub readonly letters: Text,
  pub readonly signs: Text,
  comparisons: List<(Text, Char)>,
  decimals: List<Text>,
}

pub fn PlainName.new(name: Str) -> PlainName {
  letters = words.letters(name)
  has_wording = letters.char_list().any(c => unicode.is_letter(c) or c.is_digit())
  PlainName {
    letters: if has_wording { letters } else { symbols(name) },
    signs: words.signs(name),
    comparisons: comparisons(name),
    // The letters only have a space between two numbers.
    decimals: if letters.has(' ') { decimals(name) } else { [] },
  }
}

// Each comparison symbol, with the letters since the last one, as "< 18" isn't "18 <".
fn comparisons(name: Str) -> List<(Text, Char)> {
  var found = List<(Text, Char)>(), before = ""
  for c in unicode.nfkc(name).chars {
    if c is '<' | '>' | '=' | '≤' | '≥' {
      found.push((words.letters(before), c))
      before.clear()
    } else {
      before.push_char(c)
    }
  }

  found
}

// The numbers that directly follow another, with their leading zeros.
fn decimals(name: Str) -> List<Text> {
  parts = words.split_padded(name)
  var found = List<Text>()
  for at in 1..parts.size {
    if words.is_number(parts[at - 1]) and words.is_number(parts[at]) { found.push(parts[at]) }
  }

  found
}

// These are all that tells "📞" from "📧". A plus is a sign, so it doesn't matter where it stands.
fn symbols(name: Str) -> Text {
  var symbols = ""
  for c in unicode.nfkc(name).chars {
    if c != '+' and unicode.category(c) is :math_symbol | :other_symbol { symbols.push_char(c) }
  }

  symbols
}

// The last step of a path. Where the rest of it fits several groups, the first stands for them all.
type Step { group: FieldId?, name: PlainName }

pub type Paths { fields: Map<Step, List<FieldId>> }

pub fn Paths.new(schema: Schema) -> Paths {
  var fields = Map<Step, List<FieldId>>(), first_namesakes = List<FieldId>()
  for id, field in schema.fields {
    group = field.parent.map(parent => first_namesakes[parent])
    edit namesakes = fields.get_or_insert(Step { group, name: PlainName(field.name) }, [])
    namesakes.push(id)
    first_namesakes.push(namesakes[0])
  }

  Paths { fields }
}

// Returns all the fields that a path fits.
pub fn Paths.fitting(self, path: [Text]) -> List<FieldId> {
  var found = List<FieldId>()
  for name in path {
    found = @fields.get(Step { group: found.first(), name: PlainName(name) }) else return []
  }

  found
}
