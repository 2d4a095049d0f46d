// A field's home is under the group that its own was confirmed as, or has moved to.

import ./clues { Clues }
import ./counterparts { Counterparts }
import ./decisions { Decisions }
import ./names
import ./schema { FieldId }
import ./sides { Side }
import ./spans { Spans }

// The homes of one side's fields.
pub type Homes {
  pub readonly anchors: List<Anchor?>,
  spans: Spans,
  // If any group has moved, this side's groups that each field of the other side belongs with.
  owners: List<List<FieldId>>,
}

// The ancestor whose counterparts are a field's home, and the moved group that it is or lies in,
// unless it was confirmed.
pub data Anchor { group: FieldId, mover: FieldId? }

pub fn Homes.new(
  side: Side,
  clues: Clues,
  decisions: Decisions,
  found: Counterparts,
  opposite: Counterparts,
  movers: Set<FieldId>,
) -> Homes {
  Homes {
    anchors: anchors(side, clues, decisions, found, movers),
    spans: Spans(side.schema(clues)),
    owners: if movers.is_empty() { [] } else { owners(side.other(), clues, decisions, opposite) },
  }
}

// Whether a candidate lies in a field's home. `is_under` says whether it lies under a counterpart
// of one of the field's groups.
pub fn Homes.has(self, field: FieldId, candidate: FieldId, is_under: fn(FieldId) -> Bool) -> Bool {
  anchor = @anchors[field] else return false
  if not is_under(anchor.group) { return false }
  mover = anchor.mover else return true
  if anchor.group == mover { return true }

  // A subgroup only corresponds by its name, so it has no claim on another group's field.
  if is_under(mover) {
    @owners[candidate].any(group => @spans.covers(anchor.group, group))
  } else {
    @owners[candidate].all(group => @spans.covers(mover, group))
  }
}

// Whether a candidate would be in a field's home, but that it belongs with another group.
pub fn Homes.leaves_out(
  self,
  field: FieldId,
  candidate: FieldId,
  is_under: fn(FieldId) -> Bool,
) -> Bool {
  @anchors[field] is some(anchor)
    and is_under(anchor.group)
    and not @has(field, candidate, is_under)
}

// A field's anchor is its nearest ancestor that was confirmed or has moved. A move doesn't take
// along a subgroup that has a counterpart of its own.
fn anchors(
  side: Side,
  clues: Clues,
  decisions: Decisions,
  found: Counterparts,
  movers: Set<FieldId>,
) -> List<Anchor?> {
  require found.fits(side, clues)
  require side.partners(decisions.confirmed).size == found.likeness.rows

  partners = side.partners(decisions.confirmed)
  var anchors = List<Anchor?>.filled(partners.size, none)
  for id, field in side.schema(clues).fields {
    group = field.parent else continue
    anchors[id] = if partners[group] is not none {
      Anchor { group, mover: none }
    } else if movers.has(group) {
      Anchor { group, mover: group }
    } else if found.has_any[group] and anchors[group]?.mover is some(mover) {
      Anchor { group, mover }
    } else {
      anchors[group]
    }
  }

  anchors
}

// For each field, the counterparts of the nearest group around it that has any. If only some of
// them hold a name that agrees with the field's, it's just those.
fn owners(
  side: Side,
  clues: Clues,
  decisions: Decisions,
  found: Counterparts,
) -> List<List<FieldId>> {
  fields = side.schema(clues).fields
  List.filled_by(fields.size, id => {
    parent = fields[id].parent else return List<FieldId>()
    holds = counterparts.holders_of(id, names.agreeing, side, clues, decisions)
    holding = found.nearest[parent].filter(group => holds[group] == 1)
    if holding.is_empty() { found.nearest[parent] } else { holding }
  })
}
