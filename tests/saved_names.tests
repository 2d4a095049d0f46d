// Names that a memory has to tell apart, though they score alike.

import colmatch { Matcher }
import ./helpers { column, columns, leaves, schema }
import ./months { confirmed_in_order, listed }

test "other comparisons and decimals aren't remembered as last month's" {
  target = schema("minors, low, first")
  memory = confirmed_in_order(schema("Age < 18, Rate 0.05, Q01"), target)

  other = Matcher(schema("Age > 18, Rate 0.5, Q1"), target, memory: memory)
  expect leaves(other) == ["Q1 > first (remembered)"]
  expect listed(other) == ["Age < 18 > minors (missing)", "Rate 0.05 > low (missing)"]

  expect leaves(Matcher(schema("AGE<18, rate_0_05, q01"), target, memory: memory))
    == ["AGE<18 > minors (remembered)", "rate_0_05 > low (remembered)", "q01 > first (remembered)"]
}

test "two ages in one file are each remembered as their own" {
  (ages, target) = (schema("Age < 18, Age > 18"), schema("minors, adults"))
  matcher = Matcher(each(ages, ages.reversed()), target, memory: confirmed_in_order(ages, target))
  expect leaves(matcher).sorted()
    == ["Age < 18 > minors (remembered)", "Age > 18 > adults (remembered)"]
}

test "such names still score as the same" {
  (name, other) = each(("Age < 18", "Age > 18"), ("Rate 0.05", "Rate 0.5"))
  expect Matcher([column(name)], [column(other)]).propose()
    == Matcher([column(name)], [column(name)]).propose()
}
