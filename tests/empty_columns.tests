// Columns that have nothing in common but zeros, or samples that stand for no value.

import colmatch { Field, Matcher, Memory, Options }
import ../core/sketches { Sketches, fields_of }
import ./helpers { column, evidence_for, leaves, mapping, schema }
import ./trials { Trial }

test "the discount isn't imported as the shipping charge" {
  zero = each("0.00", "$0.00", "0,00", "1.00")
  discount = column("Discount", [zero, zero])
  shipping = column("shipping", [zero, zero])
  expect leaves(Matcher([discount], [column("discount_amount", ["5.25", "12.50"]), shipping]))
    == ["Discount > discount_amount (clear)"]

  expect mapping(Matcher([discount], [shipping])) == []
}

test "nor where amounts are in brackets" {
  trial = Trial(schema("Discount[(5.00)]"), schema("discount_amount[5.25], shipping[(7.00)]"))
  expect trial.leaves() == ["Discount > discount_amount (clear)"]
}

test "nor where both hold just a zero with its unit" {
  zero = each("0.00 USD", "USD 0.00", "0,00 kr", "0 kg")
  expect Trial([column("discount", [zero])], [column("shipping", [zero])]).leaves() == []
}

test "a real amount with its unit still makes a match, and a zero doesn't stop one" {
  expect Trial(schema("Betrag[129.95 USD]"), schema("total[129.95 USD]")).leaves()
    == ["Betrag > total (clear)"]
  expect Trial(schema("weight[0 kg]"), schema("weight[5 kg]")).leaves()
    == ["weight > weight (clear)"]
}

test "a memory has such samples in the formats that callers have stored for them" {
  (sample, format) = each(("(5.00)", "code"), ("(123456.00)", "phone"), ("0.00 USD", "text"))
  stored = `{"colmatch_memory":[{"source":{"path":["a"],"formats":["`
    + format
    + `"]},`
    + `"target":{"path":["b"],"formats":[]},"is_confirmation":true}]}`

  var matcher = Matcher([column("a", [sample])], [column("b")], memory: Memory(stored))
  expect leaves(matcher) == ["a > b (remembered)"]
  matcher.confirm(matcher.pair(["a"], ["b"]))
  expect matcher.memory() == stored
}

test "columns that share a real amount too are still matched" {
  amounts: List<Str> = ["0.00", "12.95"]
  expect mapping(Matcher([column("Col A", amounts)], [column("shipping", amounts)]))
    == ["Col A > shipping"]
}

test "an empty fax number isn't imported as an empty middle name" {
  sample = each("None", "NA", "#N/A", `\N`, "Unknown", "--")
  matcher = Matcher([column("fax", [sample])], [column("middle_name", [sample])])
  expect mapping(matcher) == []
  expect evidence_for(matcher.propose(), matcher.pair(["fax"], ["middle_name"])).values is none
}

// The rest draws whole families of such samples.

type Small = Int where 0 <= it <= 99
type Zeros = Int where 0 <= it <= 8

table Signs  | before: Str | after: Str {
  bare       | ""          | ""
  negative   | "-"         | ""
  positive   | "+"         | ""
  trailing   | ""          | "-"
  dollars    | "-$"        | ""
  euros      | ""          | "\u{a0}€"
  percent    | " "         | " %"
  numbered   | "#"         | ""
  accounting | "("         | ")"
}

fn values_score(a: Str, b: Str) -> Int? {
  matcher = Matcher([column("a", [a])], [column("b", [b])])
  evidence_for(matcher.propose(), matcher.pair(["a"], ["b"])).values
}

test "sharing a small number counts for just as much as sharing its layout" (
  number: Small,
  zeros: Zeros,
  signs: Signs,
) {
  point = each(".", ",")
  fraction = if zeros == 0 { "" } else { point + "0".repeat(zeros) }
  neighbor = number / 10 * 10 + (number + 1) % 10
  [sample, alike] = [number, neighbor].map(n => "{signs.before}{n}{fraction}{signs.after}")
    else panic("there are two")

  expect values_score(sample, sample) == values_score(sample, alike)
  expect (values_score(sample, sample) else 0) > 0
}

test "any other number is still a shared value" (number: Small, signs: Signs) {
  digits = each("{number + 100}", "{number + 100}.00", "{number}.05", "{number},50", "{number}.5")
  sample = "{signs.before}{digits}{signs.after}"
  alike = sample.replace("1", "2").replace("5", "6")
  expect (values_score(sample, sample) else 0) > (values_score(sample, alike) else 0)
}

// A negative amount as accounts write it, and with a minus. An x stands for its digits.
table Negative   | bracketed: Str | with_minus: Str {
  plain          | "(x)"          | "-x"
  spaced         | " ( x ) "      | "-x"
  dollar_inside  | "($x)"         | "-$x"
  dollar_outside | "$(x)"         | "$-x"
  euro_inside    | "(x €)"        | "-x €"
  percent        | "(x)%"         | "-x%"
  unit_inside    | "(x USD)"      | "-x USD"
  unit_outside   | "USD (x)"      | "USD -x"
}

test "an amount in brackets counts for just as much as it does with a minus" (
  amounts: [u32; 2],
  negative: Negative,
) {
  fraction = each("", ".00", ",50")
  (a, b) = ("{amounts[0]}{fraction}", "{amounts[each(0, 1)]}{fraction}")
  (bracketed, with_minus) = (negative.bracketed, negative.with_minus)
  expect values_score(bracketed.replace("x", a), bracketed.replace("x", b))
    == values_score(with_minus.replace("x", a), with_minus.replace("x", b))

  other: Str = each(b[..], "SKU-0042", "555-123-4567", "Oslo")
  expect values_score(bracketed.replace("x", a), other)
    == values_score(with_minus.replace("x", a), other)
}

test "a zero with a word counts for just as much as the bare zero" (zeros: Zeros, signs: Signs) {
  fraction = if zeros == 0 { "" } else { each(".", ",") + "0".repeat(zeros) }
  zero = "{signs.before}0{fraction}{signs.after}"
  word = each("USD", "kr.", "US$", "km/h", "m2", "руб")
  space = each(" ", "\u{a0}")
  sample = each("{zero}{space}{word}", "{word}{space}{zero}")
  expect values_score(sample, sample) == values_score(zero, zero)
  expect values_score(sample, "5 {word}") == values_score(zero, "5 {word}")
}

const no_values: List<Text> = [
  "",
  "null",
  "n/a",
  "nan",
  "none",
  "nil",
  "na",
  "#n/a",
  `\n`,
  "undefined",
  "unknown",
  "-",
  "--",
  "----------",
]

// Gives each field one more sample, which the picks choose, place and spell.
fn with_no_values(fields: [Field], picks: [u8]) -> List<Field> {
  var filled = List<Field>()
  for at, field in fields {
    pick = Int(picks[at % picks.size])
    sample = no_values[pick % no_values.size]
    var samples = field.samples
    samples.insert(
      pick % (samples.size + 1),
      if pick < 128 { sample } else { " {sample.upper_ascii()}" },
    )
    filled.push(Field { ..field, samples, children: with_no_values(field.children, picks) })
  }

  filled
}

test "a sample that stands for no value never changes a proposal" (
  a: Sketches,
  b: Sketches,
  picks: [u8; 5],
) {
  (source, target) = (fields_of(a), fields_of(b))
  options = Options { runners_up: 99 }
  filled =
    Matcher(with_no_values(source, picks), each(target, with_no_values(target, picks)), options)
  expect filled.propose() == Matcher(source, target, options).propose()
}
