// Names that differ in their numbers.

import colmatch { Matcher }
import ./helpers { expect_clear, mapping, schema }

test "one question's answers aren't imported as another's" {
  expect_clear("Q1_1, Q11, Q1_11, Q11_1", "q11.1, q1.11, q11, q1.1", [
    ("Q1_1", "q1.1"),
    ("Q11", "q11"),
    ("Q1_11", "q1.11"),
    ("Q11_1", "q11.1"),
  ])
}

test "names with other numbers aren't matched, even with nothing better" {
  (a, b) = each(
    ("Q1_1", "Q11"),
    ("Q1_1", "Q1_2"),
    ("Q1_2", "Q2_1"),
    ("address_line_1", "address_line_2"),
    ("2024_01", "202401"),
  )

  expect_clear(a, b, [])
}

test "names are matched if they have the same numbers, or one has none" {
  (a, b) = each(("Address1", "address_1"), ("Address 1", "address"), ("Q01", "Q1"))
  expect_clear(a, b, [(copy a, copy b)])
}

test "a group's number may stand before its field's" {
  expect_clear(`contact_1{phone_2}`, "contact_1_phone_2", [
    ("contact_1.phone_2", "contact_1_phone_2"),
  ])

  expect_clear(`contact_1{phone_2}`, each("contact_2_phone_1", "contact_3_phone_2"), [])
}

test "a name doesn't spell out a group that has other numbers" {
  (group, name) = each(("Q1_2", "Q2_1_other"), ("Q1_1", "Q11other"))
  expect mapping(Matcher(schema("{group}\{other}"), schema("{name}, other")))
    == ["{group}.other > other"]
}
