// Finds which of a field's candidates are preferred to others for how they name its groups.

import ./appeal { Appeal }
import ./clues { Clues }
import ./decisions { Decisions }
import ./groups { Groups }
import ./pairing { Pair }
import ./places { Place, Yardstick }
import ./repeats { Step }
import ./schema { FieldId }
import ./sides { Side }
import ./spelling { Variant }

// Some of a field's candidates, and those that they're preferred to.
pub data Preference {
  side: Side,
  field: FieldId,
  winners: List<FieldId>,
  losers: List<FieldId>,
  ground: Ground,
}

// What the winners' names do better.
pub type Ground =
  // They spell out the group directly around the field. That counts wherever the names lie.
  | own_group
  // They spell out a group further out. That only counts side by side.
  | further_out
  // The losers have a group too often, and these have it less often.
  | fewer_repeats

pub fn Preference.pairs(self, candidates: [FieldId]) -> List<Pair> {
  candidates.map(candidate => @side.pair(@field, candidate))
}

pub fn of_field(
  side: Side,
  field: FieldId,
  clues: Clues,
  decisions: Decisions,
  groups: Groups,
) -> List<Preference> {
  parent = side.schema(clues).fields[field].parent else return []
  (sets, steps) = (side.variants(clues)[parent], side.repeats(clues)[field].steps)
  if sets.is_empty() and steps.is_empty() { return [] }

  yardstick = Yardstick(groups, field, :any_candidates)
  chooser = Chooser { side, field, parent, clues, groups, yardstick }
  by_variants = sets.flat_map(variants => {
    candidates = spelling.candidates(variants, side, field, clues, decisions)
    chooser.by_own_group(candidates) + chooser.by_groups_further_out(candidates)
  })

  by_variants + steps.flat_map(step => chooser.by_repeats(step, decisions))
}

// A field that has several variants of its name to choose from.
type Chooser {
  side: Side,
  field: FieldId,
  parent: FieldId,
  clues: read Clues,
  groups: read Groups,
  yardstick: Yardstick,
}

fn Chooser.by_own_group(self, candidates: [Variant]) -> List<Preference> {
  if not candidates.any(variant => variant.group == @parent) { return [] }

  var equals = Map<(Merit, Place), List<FieldId>>()
  for Variant { field, group } in candidates {
    merit = @merit(field, if group == @parent { group } else { none })
    equals.get_or_insert((merit, @yardstick.place(field)), []).push(field)
  }

  @prefer(:own_group, equals, equals, ((better, here), (worse, there)) => {
    better.beats(worse) and not there.shelters_from(here)
  })
}

fn Chooser.by_groups_further_out(self, candidates: [Variant]) -> List<Preference> {
  rest = candidates.filter(variant => variant.group != @parent)
  if rest.all(variant => variant.group is none) { return [] }

  other = @side.other().schema(@clues)
  var preferences = List<Preference>()
  for _, side_by_side in rest.group_by(variant => other.fields[variant.field].parent) {
    var equals = Map<Merit, List<FieldId>>()
    for variant in side_by_side {
      merit = @merit(variant.field, if @can_be_meant_by(variant) { variant.group } else { none })
      equals.get_or_insert(merit, []).push(variant.field)
    }

    preferences.append(
      @prefer(:further_out, equals, equals, (better, worse) => better.beats(worse))
    )
  }

  preferences
}

fn Chooser.by_repeats(self, step: Step, decisions: Decisions) -> List<Preference> {
  (fewer, more) = (@equals_among(step.fewer, decisions), @equals_among(step.more, decisions))
  @prefer(:fewer_repeats, fewer, more, ((better, here), (worse, there)) => {
    better.suits_as_well(worse) and not there.is_preferred_to(here)
  })
}

fn Chooser.equals_among(
  self,
  ids: [FieldId],
  decisions: Decisions,
) -> Map<(Merit, Place), List<FieldId>> {
  candidates = ids.filter(id => decisions.is_open(@side.pair(@field, id)))
  candidates.group_by(id => (@merit(id, none), @yardstick.place(id)))
}

// Takes sets of equal candidates, each under what it has going for it. Returns a preference for
// each of the contenders over each of the rivals that it beats.
fn Chooser.prefer<K: Key>(
  self,
  ground: Ground,
  contenders: Map<K, List<FieldId>>,
  rivals: Map<K, List<FieldId>>,
  beats: fn(K, K) -> Bool,
) -> List<Preference> {
  var preferences = List<Preference>()
  for better, winners in contenders {
    for worse, losers in rivals {
      if beats(better, worse) {
        preferences.push(Preference { side: @side, field: @field, winners, losers, ground })
      }
    }
  }

  preferences
}

// Whether a name that spells out a group further out can mean the field. It can't under the
// counterpart of a nearer group. And "order_id" doesn't mean "order.item.id" if there's an
// "order.id", or a counterpart of "order" for it to point to.
fn Chooser.can_be_meant_by(self, variant: Variant) -> Bool {
  group = variant.group else return false
  if @groups.has_equal[group] { return false }

  own = @side.schema(@clues)
  name = @side.name_likeness(@clues, @field, variant.field)
  var inner = @field
  while own.fields[inner].parent is some(outer) and outer >= group {
    has_nearer = inner != @field
      and own.fields[outer].children.any(
        id => @side.name_likeness(@clues, id, variant.field) >= name
      )
    if has_nearer or @groups.known_above(outer, variant.field) > 0 { return false }
    inner = outer
  }

  true
}

fn Chooser.merit(self, candidate: FieldId, group: FieldId?) -> Merit {
  pair = @side.pair(@field, candidate)
  Merit { group, appeal: Appeal(@clues, pair), has_same_signs: @clues.has_same_signs(pair) }
}

// The nearest of the field's groups that a candidate spells out, and what else it has going for it.
type Merit { group: FieldId?, appeal: Appeal, has_same_signs: Bool }

// A nearer group has a higher id.
fn Merit.beats(self, other: Merit) -> Bool {
  group = @group else return false
  (other.group is not some(rival) or group > rival) and @suits_as_well(other)
}

fn Merit.suits_as_well(self, other: Merit) -> Bool {
  @appeal.kinds_suit >= other.appeal.kinds_suit
    and @appeal.values >= other.appeal.values
    and @has_same_signs >= other.has_same_signs
}
