// Finds where a name with a field's own signs wins over a similar one beside it that has others, as
// "Disc %" does over "Discount $" for "Discount %". The very same names are twins, and don't need
// it.

import ./appeal { Appeal }
import ./clues { Clues }
import ./decisions { Decisions }
import ./kinship { NameId }
import ./outlines
import ./pairing { Pair }
import ./placement { Placement }
import ./schema { FieldId }
import ./scores { Grid, Score }
import ./sides { Side }

// Some of a field's candidates that have its own signs, and those with others that they beat.
pub data SignWin { side: Side, field: FieldId, winners: List<FieldId>, losers: List<FieldId> }

pub fn SignWin.pair(self, candidate: FieldId) -> Pair { @side.pair(@field, candidate) }

// Returns the wins that convincing candidates have, whether or not those are free.
pub fn find(
  scores: Grid,
  threshold: Score,
  placement: Placement,
  clues: Clues,
  decided: Decisions,
) -> List<SignWin> {
  if not clues.kinship.has_any() { return [] }
  decisions = decided.without(placement.barred)

  // Where a group has moved counts for more than its signs.
  moved = Set.of(placement.layout.moves.possible().map(move => move.groups))
  var wins = List<SignWin>()
  for side in Side.all {
    lots = lots_of(side.other(), clues)
    for field, signed in side.signed_names(clues) {
      own_name = signed else continue
      for lot, members in lots {
        winners = members.filter(id => {
          pair = side.pair(field, id)
          scores.at(pair.source, pair.target) >= threshold
            and clues.has_same_signs(pair)
            and decisions.is_open(pair)
        })

        if winners.is_empty() { continue }
        rivals = clues.kinship.rivals_of(lot.name, own_name)
          .flat_map(name => lots.get(Lot { ..lot, name }) else [])
          .filter(id => {
            pair = side.pair(field, id)
            not clues.has_same_signs(pair) and decisions.is_open(pair) and not moved.has(pair)
          })

        for _, equals in winners.group_by(id => Appeal(clues, side.pair(field, id))) {
          losers = rivals.filter(id => {
            appeal.suits_as_well(side.pair(field, equals[0]), side.pair(field, id), clues)
          })

          if not losers.is_empty() { wins.push(SignWin { side, field, winners: equals, losers }) }
        }
      }
    }
  }

  wins
}

// Fields that have one name with any signs. Those with the same `place` lie side by side, and have
// children of the same names.
type Lot { place: Size, name: NameId }

fn lots_of(side: Side, clues: Clues) -> Map<Lot, List<FieldId>> {
  schema = side.schema(clues)
  var lots = Map<Lot, List<FieldId>>(), places = Map<(FieldId?, List<Size>), Size>()
  for id, contents in outlines.contents(schema) {
    name = side.signed_names(clues)[id] else continue
    place = places.get_or_insert((schema.fields[id].parent, contents), places.size)
    lots.get_or_insert(Lot { place, name }, []).push(id)
  }

  lots
}
