// Finds a schema's namesakes, which are the fields that have the same name but for its signs, and
// whose descendants do too.

import ./schema { Schema }
import ./words

// Has the same entry for two fields if their children are namesakes.
pub fn contents(schema: Schema) -> List<List<Size>> {
  claim result.size == schema.fields.size

  outlines = numbered(schema)
  schema.fields.map(field => field.children.map(child => outlines[child]).sorted())
}

// Numbers the fields, so that namesakes have the same number.
pub fn numbered(schema: Schema) -> List<Size> {
  claim result.size == schema.fields.size

  var numbers = Map<(Text, List<Size>), Size>()
  var number_of = List<Size>.filled(schema.fields.size, 0)
  for id, field in reverse schema.fields {
    outline = (words.letters(field.name), field.children.map(child => number_of[child]).sorted())
    number_of[id] = numbers.get_or_insert(outline, numbers.size)
  }

  number_of
}
