// Finds the names that their numbers tell apart, as they do "Q1_2" and "Q2_1".

import ./schema { Schema }
import ./words

// The numbers in a field's name, and those in its groups' names from the outermost inward.
pub type Numbering { own: List<Text>, outer: List<Text> }

pub fn of_fields(schema: Schema) -> List<Numbering> {
  claim result.size == schema.fields.size

  var found = List<Numbering>()
  for field in schema.fields {
    outer = if field.parent is some(group) { found[group].outer + found[group].own } else { [] }
    found.push(Numbering { own: words.split(field.name).filter(words.is_number), outer })
  }

  found
}

// Whether both names have numbers, and not the same ones in the same order.
pub fn Numbering.clashes_with(self, other: Numbering) -> Bool {
  if @own.is_empty() or other.own.is_empty() { return false }
  not @may_be_written(other.own) and not other.may_be_written(@own)
}

// Any of the groups' numbers may stand before the field's own, since a flat name may skip a level.
fn Numbering.may_be_written(self, numbers: [Text]) -> Bool {
  before = numbers.strip_suffix(@own) else return false
  var found = 0
  for number in @outer {
    if found < before.size and before[found] == number { found += 1 }
  }

  found == before.size
}
