// Names that are alike but for their signs.

import colmatch { Matcher }
import ./helpers { columns, leaves }

test "a rate isn't swapped with an amount" {
  matcher = Matcher(
    columns(["Discount %", "Discount $", "C++", "C#"]),
    columns(["C#", "C++", "Discount $", "Discount %"]),
  )

  expect leaves(matcher) == [
    "Discount % > Discount % (clear)",
    "Discount $ > Discount $ (clear)",
    "C++ > C++ (clear)",
    "C# > C# (clear)",
  ]
}

test "having no signs counts as having the same" {
  matcher = Matcher(columns(["Margin", "Margin %"]), columns(["margin_%", "margin"]))
  expect leaves(matcher) == ["Margin > margin (clear)", "Margin % > margin_% (clear)"]
}

test "a sign alone doesn't stop a match, and other punctuation makes no difference" {
  matcher = Matcher(
    columns(["Discount %", "First Name*", "e-mail"]),
    columns(["email", "first_name", "discount"]),
  )

  expect leaves(matcher) == [
    "Discount % > discount (clear)",
    "First Name* > first_name (clear)",
    "e-mail > email (clear)",
  ]
}
