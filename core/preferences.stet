// Prefers a name that spells out a field's group to the bare name. The name of the field's own
// group counts wherever the two lie, and that of a group further out only side by side. A name
// that has a group too often loses to one that doesn't, as a bare name would.

import ./appeal { Appeal }
import ./clues { Clues }
import ./decisions { Decisions }
import ./groups { Groups }
import ./names
import ./pairing { Pair }
import ./places { Place, Yardstick }
import ./repeats { Repeats }
import ./schema { FieldId }
import ./scores { full }
import ./sides { Side }
import ./spelling { Variant }

// Some of a field's candidates, and those that they're preferred to.
pub data Preference {
  side: Side,
  field: FieldId,
  fuller: List<FieldId>,
  barer: List<FieldId>,
  // Whether the fuller names spell out a group other than the one directly around the field.
  is_further_out: Bool,
}

pub fn Preference.pairs(self, candidates: [FieldId]) -> List<Pair> {
  candidates.map(candidate => @side.pair(@field, candidate))
}

pub fn of_field(
  side: Side,
  field: FieldId,
  clues: Clues,
  decisions: Decisions,
  groups: Groups,
) -> List<Preference> {
  parent = side.schema(clues).fields[field].parent else return []
  yardstick = Yardstick(groups, field, :any_candidates)
  chooser = Chooser { side, field, parent, clues, groups, yardstick }
  by_variants = side.variants(clues)[parent].flat_map(variants => {
    candidates = variants.filter(variant => is_candidate(variant, side, field, clues, decisions))
    chooser.by_own_group(candidates) + chooser.by_groups_further_out(candidates)
  })

  by_variants + side.repeats(clues)[field].flat_map(found => chooser.by_repeats(found, decisions))
}

// Whether a variant is a form of a field's name, and the two could be paired.
pub fn is_candidate(
  variant: Variant,
  side: Side,
  field: FieldId,
  clues: Clues,
  decisions: Decisions,
) -> Bool {
  name = side.name_likeness(clues, field, variant.field)

  // The group's words may be part of the field's own name.
  if name == full and variant.group is not none { return false }
  name >= names.like
    and decisions.is_open(side.pair(field, variant.field))
    and not side.repeats(clues)[field].any(found => found.more.has(variant.field))
}

// A field that has several variants of its name to choose from.
type Chooser {
  side: Side,
  field: FieldId,
  parent: FieldId,
  clues: read Clues,
  groups: read Groups,
  yardstick: Yardstick,
}

fn Chooser.by_own_group(self, candidates: [Variant]) -> List<Preference> {
  if not candidates.any(variant => variant.group == @parent) { return [] }

  var by_merit = Map<(Merit, Place), List<FieldId>>()
  for Variant { field, group } in candidates {
    merit = @merit(field, if group == @parent { group } else { none })
    by_merit.get_or_insert((merit, @yardstick.place(field)), []).push(field)
  }

  var preferences = List<Preference>()
  for (better, here), fuller in by_merit {
    for (worse, there), barer in by_merit {
      if better.beats(worse) and not there.shelters_from(here) {
        preferences.push(Preference {
          side: @side,
          field: @field,
          fuller,
          barer,
          is_further_out: false,
        })
      }
    }
  }

  preferences
}

fn Chooser.by_groups_further_out(self, candidates: [Variant]) -> List<Preference> {
  rest = candidates.filter(variant => variant.group != @parent)
  if rest.all(variant => variant.group is none) { return [] }

  other = @side.other().schema(@clues)
  var preferences = List<Preference>()
  for _, side_by_side in rest.group_by(variant => other.fields[variant.field].parent) {
    var by_merit = Map<Merit, List<FieldId>>()
    for variant in side_by_side {
      merit = @merit(variant.field, if @can_be_meant_by(variant) { variant.group } else { none })
      by_merit.get_or_insert(merit, []).push(variant.field)
    }

    for better, fuller in by_merit {
      for worse, barer in by_merit {
        if better.beats(worse) {
          preferences.push(Preference {
            side: @side,
            field: @field,
            fuller,
            barer,
            is_further_out: true,
          })
        }
      }
    }
  }

  preferences
}

fn Chooser.by_repeats(self, found: Repeats, decisions: Decisions) -> List<Preference> {
  more = @equals_among(found.more, decisions)
  var preferences = List<Preference>()
  for (better, here), fuller in @equals_among(found.fewer, decisions) {
    for (worse, there), barer in more {
      if better.suits_as_well(worse) and not there.is_preferred_to(here) {
        preferences.push(Preference {
          side: @side,
          field: @field,
          fuller,
          barer,
          is_further_out: false,
        })
      }
    }
  }

  preferences
}

fn Chooser.equals_among(
  self,
  ids: [FieldId],
  decisions: Decisions,
) -> Map<(Merit, Place), List<FieldId>> {
  candidates = ids.filter(id => decisions.is_open(@side.pair(@field, id)))
  candidates.group_by(id => (@merit(id, none), @yardstick.place(id)))
}

// Whether a name that spells out a group further out can mean the field. It can't under the
// counterpart of a nearer group. And "order_id" doesn't mean "order.item.id" if there's an
// "order.id", or a counterpart of "order" for it to point to.
fn Chooser.can_be_meant_by(self, variant: Variant) -> Bool {
  group = variant.group else return false
  if @groups.has_equal[group] { return false }

  own = @side.schema(@clues)
  name = @side.name_likeness(@clues, @field, variant.field)
  var inner = @field
  while own.fields[inner].parent is some(outer) and outer >= group {
    has_nearer = inner != @field
      and own.fields[outer].children.any(
        id => @side.name_likeness(@clues, id, variant.field) >= name
      )
    if has_nearer or @groups.known_above(outer, variant.field) > 0 { return false }
    inner = outer
  }

  true
}

fn Chooser.merit(self, candidate: FieldId, group: FieldId?) -> Merit {
  pair = @side.pair(@field, candidate)
  Merit { group, appeal: Appeal(@clues, pair), has_same_signs: @clues.has_same_signs(pair) }
}

// The nearest of the field's groups that a candidate spells out, and what else it has going for it.
type Merit { group: FieldId?, appeal: Appeal, has_same_signs: Bool }

// A nearer group has a higher id.
fn Merit.beats(self, other: Merit) -> Bool {
  group = @group else return false
  (other.group is not some(rival) or group > rival) and @suits_as_well(other)
}

fn Merit.suits_as_well(self, other: Merit) -> Bool {
  @appeal.kinds_suit >= other.appeal.kinds_suit
    and @appeal.values >= other.appeal.values
    and @has_same_signs >= other.has_same_signs
}
