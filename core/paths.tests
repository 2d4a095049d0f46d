import ./schema { Field }
import ./sketches { Sketches, fields_of }

fn is_same_name(a: Str, b: Str) -> Bool { PlainName(a) == PlainName(b) }

test "case, accents, spaces and punctuation make no difference to a name" {
  expect is_same_name("Ruf-Nr", each("ruf_nr", "RUFNR", " rufNr. ", "\u{feff}Rüf Nr"))
  expect is_same_name("Straße", "STRASSE") and is_same_name("Prénom", "pre\u{301}nom")
  expect is_same_name("Discount %", each("discount%", "% Discount", "Discount (％)"))
  expect is_same_name("Q1_1", each("q1.1", "Q 01 1"))
  expect is_same_name("", each(" ", "-", "\u{feff}")) and is_same_name("#", "(#)")
}

test "signs, numbers, synonyms and plurals make another name" {
  expect not is_same_name("Discount %", each("Discount $", "Discount", "Discounts %", "Disc %"))
  expect not is_same_name("Q1_1", each("Q11", "Q1_2", "Q1"))
  expect not is_same_name("C+", "C++") and not is_same_name("customer", "client")
}

test "a name with no letters or digits is told apart by its symbols" {
  expect not is_same_name("📞", each("📧", "", "#")) and not is_same_name("<", ">")
  expect not is_same_name("☎\u{fe0f}", "✉\u{fe0f}")
  expect is_same_name("☎", each(" (☎) ", "☎\u{fe0f}"))
}

test "a path can fit one field, although its group's fits two" {
  groups = ["x", "y"].map(name => Field { name: "a", children: [Field { name }] })
  paths = Paths(Schema(groups))
  expect paths.fitting(["A"]) == [0, 2] and paths.fitting(["A", "Y"]) == [3]
  expect paths.fitting(["y"]) == [] and paths.fitting(["a.y"]) == [] and paths.fitting([]) == []
}

test "a path fits just the fields that have it" (saved: Sketches, present: Sketches) {
  schema = Schema(fields_of(present))
  earlier = Schema(fields_of(each(saved, present)))
  all = List.filled_by(schema.fields.size, id => id)
  for id in 0..earlier.fields.size {
    path = earlier.path(id)
    expect Paths(schema).fitting(path.map(name => " {name.upper_ascii()}!"))
      == all.filter(other => schema.path(other) == path)
  }
}
