// Finds the candidates of a field that are alike but for their groups, or their signs.

import ./clues { Clues }
import ./decisions { Decisions }
import ./evidence { kind_likeness, unknown_content }
import ./names
import ./pairing { Pair }
import ./schema { FieldId, Schema }
import ./scores { Score }
import ./sides { Side }
import ./words

// A field, and two or more of its candidates that are twins.
pub data Contest { side: Side, field: FieldId, twins: List<FieldId> }

pub fn Contest.pair(self, twin: FieldId) -> Pair { @side.pair(@field, twin) }

pub fn Contest.pairs(self) -> List<Pair> { @twins.map(twin => @pair(twin)) }

pub fn contests(clues: Clues, decisions: Decisions) -> List<Contest> {
  var contests = List<Contest>()
  for side in Side.all {
    other = side.other().schema(clues)
    for namesakes in namesakes_in(other) {
      has_letters = words.letters(other.fields[namesakes[0]].name) != ""
      for field in 0..side.schema(clues).fields.size {
        var by_appeal = Map<Appeal, List<FieldId>>()
        for twin in namesakes {
          pair = side.pair(field, twin)
          if decisions.is_open(pair) {
            by_appeal.get_or_insert(Appeal(clues, pair, has_letters), []).push(twin)
          }
        }

        for _, twins in by_appeal {
          if twins.size > 1 { contests.push(Contest { side, field, twins }) }
        }
      }
    }
  }

  contests
}

// Returns the sets of fields that have the same name but for its signs, and whose descendants do
// too. A set that's all in one group and has the same signs is left out, as nothing can split it.
fn namesakes_in(schema: Schema) -> List<List<FieldId>> {
  var sets = List.filled(schema.fields.size, List<FieldId>())
  for id, number in outlines(schema) { sets[number].push(id) }
  traits = schema.fields.map(field => (field.parent, words.signs(field.name)))
  sets.filter(set => set.any(id => traits[id] != traits[set[0]]))
}

// Has the same entry for two fields if their children are namesakes.
pub fn contents(schema: Schema) -> List<List<Size>> {
  claim result.size == schema.fields.size

  numbers = outlines(schema)
  schema.fields.map(field => field.children.map(child => numbers[child]).sorted())
}

// Numbers the fields, so that namesakes have the same number.
pub fn outlines(schema: Schema) -> List<Size> {
  claim result.size == schema.fields.size

  var numbers = Map<(Text, List<Size>), Size>()
  var number_of = List<Size>.filled(schema.fields.size, 0)
  for id, field in reverse schema.fields {
    outline = (words.letters(field.name), field.children.map(child => number_of[child]).sorted())
    number_of[id] = numbers.get_or_insert(outline, numbers.size)
  }

  number_of
}

// What a candidate has going for it by itself. Namesakes are twins if they have the same.
pub data Appeal { names_agree: Bool, kinds_suit: Bool, values: Score }

// Where the names agree, samples only matter if they contradict them. A billing city can well have
// the same sample as a shipping city.
pub fn Appeal.new(clues: Clues, pair: Pair, has_letters: Bool) -> Appeal {
  values = clues.values.at(pair.source, pair.target) else unknown_content

  // Names such as "#" and "%" differ only by their signs, so the same good samples make them twins.
  names_agree = clues.names.at(pair.source, pair.target) >= names.agreeing
    and (has_letters or values < names.agreeing)

  kind = kind_likeness(clues.source.fields[pair.source].kind, clues.target.fields[pair.target].kind)
  Appeal {
    names_agree,
    kinds_suit: kind > evidence.unsuited,
    values: if names_agree { min(values, unknown_content) } else { values },
  }
}
