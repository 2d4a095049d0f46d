// Names that a memory has to tell apart, though they score alike.

import colmatch { Matcher }
import ./helpers { column, leaves, schema }
import ./months { confirmed_in_order, listed }

test "other comparisons and decimals aren't remembered as last month's" {
  target = schema("minors, low, first")
  memory = confirmed_in_order(schema("Age < 18, Rate 0.05, Q01"), target)

  other = Matcher(schema("Age > 18, Rate 0.5, Q1"), target, memory: memory)
  expect leaves(other) == ["Q1 > first (remembered)"]
  expect listed(other) == ["Age < 18 > minors (missing)", "Rate 0.05 > low (missing)"]

  expect leaves(Matcher(schema("AGE<18, rate_0_05, q01"), target, memory: memory))
    == ["AGE<18 > minors (remembered)", "rate_0_05 > low (remembered)", "q01 > first (remembered)"]
}

test "two ages in one file are each remembered as their own" {
  (ages, target) = (schema("Age < 18, Age > 18"), schema("minors, adults"))
  matcher = Matcher(each(ages, ages.reversed()), target, memory: confirmed_in_order(ages, target))
  expect leaves(matcher).sorted()
    == ["Age < 18 > minors (remembered)", "Age > 18 > adults (remembered)"]
}

test "such names still score as the same" {
  (name, other) = each(("Age < 18", "Age > 18"), ("Rate 0.05", "Rate 0.5"))
  expect Matcher([column(name)], [column(other)]).propose()
    == Matcher([column(name)], [column(name)]).propose()
}

// The rest draws whole families of such names.

table Comparison | text: Str {
  absent         | ""
  less           | "<"
  greater        | ">"
  equal          | "="
  at_most        | "≤"
  at_least       | "≥"
  less_or_equal  | "<="
}

type Zeros = Int where 0 <= it <= 2

// What a name such as "1 < rate ≤ 2.05" means. `zeros` are those after the point.
type Meaning { lower: Comparison, upper: Comparison, zeros: Zeros }

// What makes no difference to it. `zeros` are those before the whole numbers.
type Spelling { zeros: Zeros, is_terse: Bool }

fn Meaning.written(self, spelling: Spelling) -> Text {
  padding = "0".repeat(spelling.zeros)
  name = "{padding}1 {@lower.text} rate {@upper.text} {padding}2.{"0".repeat(@zeros)}5"
  if spelling.is_terse { name.replace(" ", "").replace(".", "_").upper_ascii() } else { name }
}

test "a decision is recalled for just the names that mean the same" (
  saved: Meaning,
  drawn: Meaning,
  spellings: [Spelling; 2],
) {
  meaning = each(
    Meaning { ..saved, lower: drawn.lower },
    Meaning { ..saved, upper: drawn.upper },
    Meaning { ..saved, zeros: drawn.zeros },
    Meaning { ..saved, lower: saved.upper, upper: saved.lower },
  )

  // The name may be that of a plain field or a group, in either schema.
  inside = each("", `{x}`)
  before = schema(saved.written(spellings[0]) + inside)
  now = schema(meaning.written(spellings[1]) + inside)
  other = schema("y")
  matcher = each(
    Matcher(now, other, memory: confirmed_in_order(before, other)),
    Matcher(other, now, memory: confirmed_in_order(other, before)),
  )

  expect matcher.unrecalled().is_empty() == (meaning == saved)
}
