// Names that differ in their numbers.

import colmatch { Field, Matcher, Options, Pair }
import ./helpers { column, evidence_for, mapping, schema, wrapped }
import ./trials { Trial, expect_clear }

test "one question's answers aren't imported as another's" {
  expect_clear("Q1_1, Q11, Q1_11, Q11_1", "q11.1, q1.11, q11, q1.1", [
    ("Q1_1", "q1.1"),
    ("Q11", "q11"),
    ("Q1_11", "q1.11"),
    ("Q11_1", "q11.1"),
  ])
}

test "names with other numbers aren't matched, even with nothing better" {
  (a, b) = each(
    ("Q1_1", "Q11"),
    ("Q1_1", "Q1_2"),
    ("Q1_2", "Q2_1"),
    ("address_line_1", "address_line_2"),
    ("2024_01", "202401"),
  )

  expect_clear(a, b, [])
}

test "names are matched if they have the same numbers, or one has none" {
  (a, b) = each(("Address1", "address_1"), ("Address 1", "address"), ("Q01", "Q1"))
  expect_clear(a, b, [(copy a, copy b)])
}

test "a group's number may stand before its field's" {
  expect_clear(`contact_1{phone_2}`, "contact_1_phone_2", [
    ("contact_1.phone_2", "contact_1_phone_2"),
  ])

  expect_clear(`contact_1{phone_2}`, each("contact_2_phone_1", "contact_3_phone_2"), [])
}

test "a name doesn't spell out a group that has other numbers" {
  (group, name) = each(("Q1_2", "Q2_1_other"), ("Q1_1", "Q11other"))
  expect mapping(Matcher(schema("{group}\{other}"), schema("{name}, other")))
    == ["{group}.other > other"]
}

// The rest draws whole families of such names.

// These run together as one another, and there are so few that names often share them.
table Number | text: Str {
  one        | "1"
  two        | "2"
  eleven     | "11"
  twelve     | "12"
}

table Break | text: Str {
  low       | "_"
  point     | "."
  space     | " "
  dash      | " - "
  slash     | "/"
}

table Stem | text: Str {
  letter   | "Q"
  words    | "home address line "
  synonym  | "tel_"
  nothing  | ""
}

type Numbers = List<Number> where it.size <= 2

// How a name is written, apart from its numbers.
type Style { gap: Break, is_padded: Bool }

fn Style.name(self, stem: Str, numbers: [Number]) -> Text {
  padding = if @is_padded { "0" } else { "" }
  stem + numbers.map(number => padding + number.text).join(@gap.text)
}

// How alike the wording of a name is to that of the last field of a schema, from either side.
fn wording(name: Str, fields: [Field]) -> Int {
  trial = Trial.in_order([column(name)], fields, Options { runners_up: 9 })
  evidence_for(trial.propose(), Pair { source: 0, target: trial.b().fields.size - 1 }).name
}

// What the wording of Q1 and Q2 counts for.
const other_question = 225

expect wording("Q1", [column("Q2")]) == other_question

test "names are the same if their numbers are, and otherwise count as other questions" (
  stem: Stem,
  first: Number,
  rests: [Numbers; 2],
  styles: [Style; 2],
) {
  a = rests[0] + [first]
  b = each(a, a.reversed(), rests[1] + [first], [first] + rests[1])
  found = wording(styles[0].name(stem.text, a), [column(styles[1].name(stem.text, b))])
  expect if a == b { found == 1000 } else { found <= other_question }
}

test "a flat name leads to a nested field only by the numbers on its path" (
  path: [Number; 3],
  drawn: [Number; 2],
  style: Style,
) {
  [outer, inner, own] = path
  groups = [style.name("form ", [outer]), style.name("part ", [inner])]
  nested = wrapped([groups[0][..], groups[1][..]], [column(style.name("item ", [own]))])
  expect wording("form{outer.text}_part{inner.text}_item{own.text}", nested) == 900
  expect wording("form{outer.text}_item{own.text}", nested) == 900

  found = wording("part{drawn[0].text}_item{drawn[1].text}", nested)
  if drawn == [inner, own] { expect found == 900 }
  if drawn != [inner, own] and drawn != [outer, own] { expect found <= other_question }
}
