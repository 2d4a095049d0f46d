// A name with other signs, beside a similar one that has the field's own.

import colmatch { Matcher }
import ./helpers { expect_clear, leaves, schema }

test "a percentage isn't imported as an amount" {
  right = each("Disc %", "Discounts %")
  expect_clear("Discount %", "Discount $, {right}", [("Discount %", copy right)])
}

test "the amount is still matched once the percentage is rejected, or taken" {
  var matcher = Matcher(schema("Discount %"), schema("Discount $, Disc %"))
  matcher.reject(matcher.pair(["Discount %"], ["Disc %"]))
  expect leaves(matcher) == ["Discount % > Discount $ (clear)"]

  expect_clear("Discount %, Disc %", "Discount $, Disc %", [
    ("Discount %", "Discount $"),
    ("Disc %", "Disc %"),
  ])
}

test "two such names don't count as taken by each other's mistake" {
  expect_clear("Discount %, Disc $", "Discount $, Disc %", [
    ("Discount %", "Disc %"),
    ("Disc $", "Discount $"),
  ])
}

test "a group takes its fields along to the name with its own signs" {
  expect_clear(`Discount %{gross, net}`, `Discount ${gross, net}, Disc %{gross, net}`, [
    ("Discount %.gross", "Disc %.gross"),
    ("Discount %.net", "Disc %.net"),
  ])
}

test "a candidate doesn't count if it's elsewhere, or differs by more, or a name has no signs" {
  (field, wrong, other) = each(
    ("Discount %", "Discount $", `row{Disc %}`),
    ("Discount %", "Discount $", "Discount Limit %"),
    ("Net Discount %", "Net Discount $", "Net Discount Limit %"),
    ("Discount %", "Discount $", "Discuont %"),
    ("Discount %", "Discount", "Disc %"),
    ("Discount", "Discount $", "Disc"),
  )

  expect_clear(field, "{wrong}, {other}", [(copy field, copy wrong)])
}
