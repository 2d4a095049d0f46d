// Says where a field's candidates lie, given the groups that correspond to the field's own.

import ./clues { Clues }
import ./counterparts { Counterparts, same_name }
import ./decisions { Decisions }
import ./pairing { Pair }
import ./preferences { Preference }
import ./schema { FieldId }
import ./scores { Grid, Score }
import ./sides { Side }

// The other schema's groups, as the fields of one side see them.
pub type Groups {
  side: Side,
  clues: read Clues,
  pub readonly counterparts: Counterparts,
  // For each field, the ancestor whose counterparts are its home, if it has one.
  anchors: List<FieldId?>,
  // For each of this side's groups, its highest likeness to an ancestor of each of the other's
  // fields.
  above: Grid,
  pub readonly preferences: List<Preference>,
}

pub fn Groups.new(
  side: Side,
  clues: Clues,
  decisions: Decisions,
  counterparts: Counterparts,
  moved: Set<Pair>,
) -> Groups {
  require counterparts.fits(side, clues)

  own = side.schema(clues)
  other = side.other().schema(clues)
  movers = Set.of(moved.map(pair => side.field(pair)))
  is_known = List.filled_by(own.fields.size, id => counterparts.has_any[id] and not movers.has(id))
  var found = counterparts
  var above = Grid(own.fields.size, other.fields.size)
  var preferred = List<Preference>()
  for field in 0..own.fields.size {
    // A field comes after its groups, so their rows are finished.
    for preference in preferences.of_field(side, field, clues, decisions, above, is_known) {
      found.follow(preference)
      preferred.push(preference)
    }

    if not found.has_any[field] { continue }
    for id, node in other.fields {
      parent = node.parent else continue
      above.put(field, id, max(found.likeness.at(field, parent), above.at(field, parent)))
    }
  }

  Groups {
    side,
    clues,
    counterparts: found,
    anchors: anchors(side, clues, decisions, found, movers),
    above,
    preferences: preferred,
  }
}

// A field's anchor is its nearest ancestor that was confirmed or has moved. A move doesn't take
// along a subgroup that has a counterpart of its own.
fn anchors(
  side: Side,
  clues: Clues,
  decisions: Decisions,
  found: Counterparts,
  movers: Set<FieldId>,
) -> List<FieldId?> {
  require found.fits(side, clues)
  require side.partners(decisions.confirmed).size == found.likeness.rows

  partners = side.partners(decisions.confirmed)
  var anchors = List<FieldId?>.filled(partners.size, none)
  for id, field in side.schema(clues).fields {
    parent = field.parent else continue
    is_anchor = partners[parent] is not none
      or movers.has(parent)
      or found.has_any[parent] and anchors[parent] is some(outer) and partners[outer] is none
    anchors[id] = if is_anchor { parent } else { anchors[parent] }
  }

  anchors
}

// Whether a candidate lies under the group that a field's own was confirmed as, or has moved to.
pub fn Groups.is_home(self, field: FieldId, candidate: FieldId) -> Bool {
  @anchors[field] is some(anchor) and @above.at(anchor, candidate) > 0
}

// Returns the twins whose groups suit a field less well than another's do. Its home counts
// first, and then the field's own groups do, from the nearest outward.
pub fn Groups.misplaced(self, field: FieldId, twins: [FieldId]) -> List<FieldId> {
  require field < @side.schema(@clues).fields.size

  var sieve = Sieve { kept: twins, dropped: [] }
  sieve.keep_highest(twin => if @is_home(field, twin) { 1 } else { 0 })

  // A name such as "billing_city" says for itself which group it means.
  sieve.keep_highest(twin => @side.name_likeness(@clues, field, twin))

  own = @side.schema(@clues)
  var next = own.fields[field].parent
  while next is some(group) and sieve.kept.size > 1 {
    decreases (next else -1) + 1

    sieve.keep_highest(twin => @above.at(group, twin))
    next = own.fields[group].parent
  }

  // Last, a twin that's directly in the counterpart of the field's group beats one further down.
  if own.fields[field].parent is some(group) {
    other = @side.other().schema(@clues)
    sieve.keep_highest(twin => {
      is_direct = other.fields[twin].parent is some(parent)
        and @counterparts.likeness.at(group, parent) >= same_name
      if is_direct { 1 } else { 0 }
    })
  }

  sieve.dropped
}

type Sieve { kept: List<FieldId>, dropped: List<FieldId> }

fn Sieve.keep_highest(edit self, merit: fn(FieldId) -> Score) {
  highest = @kept.map(merit).max()
  @dropped.append(@kept.filter(twin => merit(twin) != highest))
  @kept.retain(twin => merit(twin) == highest)
}
