// Prefers a name that spells out a field's group to the bare name beside it.

import ./clues { Clues }
import ./decisions { Decisions }
import ./names
import ./pairing { Pair }
import ./schema { FieldId }
import ./scores { Grid, full }
import ./sides { Side }
import ./spelling { Variant }
import ./twins { Appeal }

// Some of a field's candidates, and those beside them that they're preferred to.
pub data Preference { side: Side, field: FieldId, fuller: List<FieldId>, barer: List<FieldId> }

pub fn Preference.pairs(self, candidates: [FieldId]) -> List<Pair> {
  candidates.map(candidate => @side.pair(@field, candidate))
}

// `above` has the likeness of each of the field's groups to those around each candidate.
// `is_known` says which have a counterpart by name or by confirmation. A move doesn't count, since
// a few shared names don't show that the "id" beside "buyer_id" is the buyer's.
pub fn of_field(
  side: Side,
  field: FieldId,
  clues: Clues,
  decisions: Decisions,
  above: Grid,
  is_known: [Bool],
) -> List<Preference> {
  require field < is_known.size and is_known.size == side.schema(clues).fields.size

  parent = side.schema(clues).fields[field].parent else return []
  var preferences = List<Preference>()
  for variants in side.variants(clues)[parent] {
    var by_merit = Map<Merit, List<FieldId>>()
    for variant in variants {
      pair = side.pair(field, variant.field)
      name = clues.names.at(pair.source, pair.target)
      if name < names.like or not decisions.is_open(pair) { continue }

      // The group's words may be part of the field's own name.
      if name == full and variant.group is not none { continue }

      merit = Merit {
        group: if can_mean(variant, side, field, clues, above, is_known) {
          variant.group
        } else {
          none
        },
        appeal: Appeal(clues, pair, true),
        has_same_signs: clues.has_same_signs(pair),
      }

      by_merit.get_or_insert(merit, []).push(variant.field)
    }

    for better, fuller in by_merit {
      for worse, barer in by_merit {
        if better.beats(worse) { preferences.push(Preference { side, field, fuller, barer }) }
      }
    }
  }

  preferences
}

// Whether a name that spells out one of a field's groups can mean that field. It can't under the
// counterpart of that group or a nearer one. And "order_id" doesn't mean "order.item.id" if there's
// an "order.id", or a counterpart of "order" for it to point to.
fn can_mean(
  variant: Variant,
  side: Side,
  field: FieldId,
  clues: Clues,
  above: Grid,
  is_known: [Bool],
) -> Bool {
  require field < is_known.size and is_known.size == side.schema(clues).fields.size

  group = variant.group else return false
  own = side.schema(clues)
  if is_known[group] and own.fields[field].parent != group { return false }

  name = side.name_likeness(clues, field, variant.field)
  var inner = field
  while own.fields[inner].parent is some(outer) and outer >= group {
    has_nearer = inner != field
      and own.fields[outer].children.any(id => side.name_likeness(clues, id, variant.field) >= name)
    if has_nearer or is_known[outer] and above.at(outer, variant.field) > 0 { return false }
    inner = outer
  }

  true
}

// The nearest of the field's groups that a candidate spells out, and what else it has going for it.
type Merit { group: FieldId?, appeal: Appeal, has_same_signs: Bool }

// A nearer group has a higher id.
fn Merit.beats(self, other: Merit) -> Bool {
  group = @group else return false
  (other.group is not some(rival) or group > rival)
    and @appeal.kinds_suit >= other.appeal.kinds_suit
    and @appeal.values >= other.appeal.values
    and @has_same_signs >= other.has_same_signs
}
