// Says at once whether a field lies under a group, since a subtree's ids are all in one run.

import ./schema { FieldId, Schema }

// The last id in each field's subtree.
pub type Spans { last: List<FieldId> }

pub fn Spans.new(schema: Schema) -> Spans {
  var last = List<FieldId>.filled_by(schema.fields.size, id => id)
  for id, field in reverse schema.fields {
    if field.children.last() is some(child) { last[id] = last[child] }
  }

  Spans { last }
}

// Whether a field is this group, or lies under it at any depth.
pub fn Spans.covers(self, group: FieldId, field: FieldId) -> Bool { group <= field <= @last[group] }
