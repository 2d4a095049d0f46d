// Finds the candidates of a field that are alike but for their groups, or their signs.

import ./appeal { Appeal }
import ./clues { Clues }
import ./decisions { Decisions }
import ./outlines
import ./pairing { Pair }
import ./schema { FieldId, Schema }
import ./sides { Side }
import ./words

// A field, and two or more of its candidates that are twins.
pub data Contest { side: Side, field: FieldId, twins: List<FieldId> }

pub fn Contest.pair(self, twin: FieldId) -> Pair { @side.pair(@field, twin) }

pub fn Contest.pairs(self) -> List<Pair> { @twins.map(twin => @pair(twin)) }

pub fn contests(clues: Clues, decisions: Decisions) -> List<Contest> {
  var contests = List<Contest>()
  for side in Side.all {
    other = side.other().schema(clues)
    for namesakes in namesakes_in(other) {
      has_letters = words.letters(other.fields[namesakes[0]].name) != ""
      for field in 0..side.schema(clues).fields.size {
        var by_appeal = Map<Appeal, List<FieldId>>()
        for twin in namesakes {
          pair = side.pair(field, twin)
          if not decisions.is_open(pair) { continue }
          own = if has_letters { Appeal(clues, pair) } else { Appeal.without_letters(clues, pair) }
          by_appeal.get_or_insert(own, []).push(twin)
        }

        for _, twins in by_appeal {
          if twins.size > 1 { contests.push(Contest { side, field, twins }) }
        }
      }
    }
  }

  contests
}

// Returns the sets of namesakes. One that's all in one group and has the same signs is left out, as
// nothing can split it.
fn namesakes_in(schema: Schema) -> List<List<FieldId>> {
  var sets = List.filled(schema.fields.size, List<FieldId>())
  for id, number in outlines.numbered(schema) { sets[number].push(id) }
  traits = schema.fields.map(field => (field.parent, words.signs(field.name)))
  sets.filter(set => set.any(id => traits[id] != traits[set[0]]))
}
