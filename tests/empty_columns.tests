// Columns that have nothing in common but zeros, or samples that stand for no value.

import colmatch { Matcher }
import ./helpers { column, evidence_for, leaves, mapping }

test "the discount isn't imported as the shipping charge" {
  zero = each("0.00", "$0.00", "0,00", "1.00")
  discount = column("Discount", [zero, zero])
  shipping = column("shipping", [zero, zero])
  expect leaves(Matcher([discount], [column("discount_amount", ["5.25", "12.50"]), shipping]))
    == ["Discount > discount_amount (clear)"]

  expect mapping(Matcher([discount], [shipping])) == []
}

test "columns that share a real amount too are still matched" {
  amounts: List<Str> = ["0.00", "12.95"]
  expect mapping(Matcher([column("Col A", amounts)], [column("shipping", amounts)]))
    == ["Col A > shipping"]
}

test "an empty fax number isn't imported as an empty middle name" {
  sample = each("None", "NA", "#N/A", `\N`, "Unknown", "--")
  matcher = Matcher([column("fax", [sample])], [column("middle_name", [sample])])
  expect mapping(matcher) == []
  expect evidence_for(matcher.propose(), matcher.pair(["fax"], ["middle_name"])).values is none
}
