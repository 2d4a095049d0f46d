// Says which groups of the other schema a field belongs under. A group is a field with children.

import ./clues { Clues }
import ./decisions { Decisions }
import ./schema { FieldId, Schema }
import ./scores { Score }
import ./sides { Side }

// The other schema's groups, as the fields of one side see them.
pub type Groups {
  other: Spans,
  // For each field, the partner of its nearest confirmed ancestor.
  homes: List<FieldId?>,
}

pub fn Groups.new(side: Side, clues: Clues, decisions: Decisions) -> Groups {
  partners = if side is :source {
    decisions.confirmed.target_of
  } else {
    decisions.confirmed.source_of
  }

  var homes = List<FieldId?>()
  for field in side.schema(clues).fields {
    homes.push(
      if field.parent is some(parent) { partners[parent] else homes[parent] } else { none }
    )
  }

  Groups { other: Spans(side.other().schema(clues)), homes }
}

// Whether a candidate lies under the group that was confirmed for a field's own.
pub fn Groups.is_home(self, field: FieldId, candidate: FieldId) -> Bool {
  @homes[field] is some(home) and @other.covers(home, candidate)
}

// Returns the twins whose groups suit a field less well than another's do.
pub fn Groups.misplaced(self, field: FieldId, twins: [FieldId]) -> List<FieldId> {
  var sieve = Sieve { kept: twins, dropped: [] }
  sieve.keep_highest(twin => if @is_home(field, twin) { 1 } else { 0 })
  sieve.dropped
}

type Sieve { kept: List<FieldId>, dropped: List<FieldId> }

fn Sieve.keep_highest(edit self, merit: fn(FieldId) -> Score) {
  highest = @kept.map(merit).max()
  @dropped.append(@kept.filter(twin => merit(twin) != highest))
  @kept.retain(twin => merit(twin) == highest)
}

// The last id in each field's subtree.
type Spans { last: List<FieldId> }

fn Spans.new(schema: Schema) -> Spans {
  var last = List<FieldId>.filled_by(schema.fields.size, id => id)
  for id, field in reverse schema.fields {
    if field.children.last() is some(child) { last[id] = last[child] }
  }

  Spans { last }
}

// Whether a field is this group, or lies under it at any depth.
fn Spans.covers(self, group: FieldId, field: FieldId) -> Bool { group <= field <= @last[group] }
