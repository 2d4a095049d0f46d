// Finds the candidates of a field that are alike but for the groups that they lie in.

import ./clues { Clues }
import ./decisions { Decisions }
import ./evidence { kind_likeness, unknown_content }
import ./names
import ./pairing { Pair }
import ./schema { FieldId, Schema }
import ./scores { Score }
import ./sides { Side }
import ./words

// A field, and two or more of its candidates that are twins.
pub data Contest { side: Side, field: FieldId, twins: List<FieldId> }

pub fn Contest.pair(self, twin: FieldId) -> Pair { @side.pair(@field, twin) }

pub fn Contest.pairs(self) -> List<Pair> { @twins.map(twin => @pair(twin)) }

pub fn contests(clues: Clues, decisions: Decisions) -> List<Contest> {
  var contests = List<Contest>()
  for side in Side.all {
    for namesakes in namesakes_in(side.other().schema(clues)) {
      for field in 0..side.schema(clues).fields.size {
        var by_appeal = Map<Appeal, List<FieldId>>()
        for twin in namesakes {
          pair = side.pair(field, twin)
          if decisions.is_open(pair) { by_appeal.get_or_insert(Appeal(clues, pair), []).push(twin) }
        }

        for _, twins in by_appeal {
          if twins.size > 1 { contests.push(Contest { side, field, twins }) }
        }
      }
    }
  }

  contests
}

// Returns the sets of fields that have the same name, and whose descendants do too. A set that's
// all in one group is left out, since no group can tell its fields apart.
fn namesakes_in(schema: Schema) -> List<List<FieldId>> {
  var numbers = Map<(Text, List<Size>), Size>()
  var number_of = List<Size>.filled(schema.fields.size, 0)
  for id, field in reverse schema.fields {
    outline =
      (words.split(field.name).join(""), field.children.map(child => number_of[child]).sorted())
    number_of[id] = numbers.get_or_insert(outline, numbers.size)
  }

  var sets = List.filled(numbers.size, List<FieldId>())
  for id, number in number_of { sets[number].push(id) }
  sets.filter(set => set.any(id => schema.fields[id].parent != schema.fields[set[0]].parent))
}

// What a candidate has going for it by itself. Namesakes are twins if they have the same.
type Appeal { names_agree: Bool, kinds_suit: Bool, values: Score }

// Where the names agree, samples only matter if they contradict them. A billing city can well have
// the same sample as a shipping city.
fn Appeal.new(clues: Clues, pair: Pair) -> Appeal {
  names_agree = clues.names.at(pair.source, pair.target) >= names.agreeing
  values = clues.values.at(pair.source, pair.target) else unknown_content
  kind = kind_likeness(clues.source.fields[pair.source].kind, clues.target.fields[pair.target].kind)
  Appeal {
    names_agree,
    kinds_suit: kind > evidence.unsuited,
    values: if names_agree { min(values, unknown_content) } else { values },
  }
}
