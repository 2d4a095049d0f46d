// Which saved decisions are listed, and which are passed on.

import colmatch { Matcher, Memory, Options, Pair, Unrecalled }
import ./helpers { column, columns, leaves, mapping, schema }
import ./months { after, confirmed_in_order, january, listed, respelled }

test "a memory is passed on as it was saved, whether its columns are respelled or absent" {
  expect listed(after(january(), respelled())) == []
  expect after(january(), each(respelled(), columns(["x"]))).memory() == january().memory()
}

test "a listed decision has its paths, and says whether it was a confirmation" {
  expect after(january(), columns(["Kunde", "Anschluss"])).unrecalled() == [
    Unrecalled { source: ["Ruf-Nr"], target: ["phone"], is_confirmation: true, reason: :missing },
    Unrecalled {
      source: ["Title"],
      target: ["job_title"],
      is_confirmation: false,
      reason: :missing,
    },
  ]
}

test "columns of two formats that trade places are changed, in either schema" {
  (email, phone) = ("ann@x.com", "+1 512 555 0100")
  before = [column("col1", [email]), column("col2", [phone])]
  traded = [column("col1", [phone]), column("col2", [email])]
  named = columns(["email", "phone"])

  forward = Matcher(traded, named, memory: confirmed_in_order(before, named))
  expect listed(forward) == ["col1 > email (changed)", "col2 > phone (changed)"]
  backward = Matcher(named, traded, memory: confirmed_in_order(named, before))
  expect listed(backward) == ["email > col1 (changed)", "phone > col2 (changed)"]
  expect mapping(forward) == [] and mapping(backward) == []
}

const amounts = "discount, weight"

fn saved_amounts() -> Memory {
  confirmed_in_order(schema("Rabatt[(5.00)], Gewicht[0 kg]"), schema(amounts))
}

test "an amount in brackets and a zero with a word are recalled by how they're written" {
  alike = Matcher(schema("Rabatt[(7.00)], Gewicht[5 kg]"), schema(amounts), memory: saved_amounts())
  expect leaves(alike) == ["Rabatt > discount (remembered)", "Gewicht > weight (remembered)"]

  plain = Matcher(schema("Rabatt[-5.00], Gewicht[0]"), schema(amounts), memory: saved_amounts())
  expect plain.propose().matches.all(found => found.status is not :remembered)
  expect listed(plain).sorted() == ["Gewicht > weight (changed)", "Rabatt > discount (changed)"]
}

test "a file with no fields matches nothing, and passes its memory on as it came" {
  var first = Matcher(schema("Rabatt[(5.00)], Gewicht[0 kg]"), schema(amounts))
  for id in 0..2 { first.confirm(Pair { source: id, target: id }) }

  empty = Matcher([], schema(amounts), memory: Memory(first.memory()))
  targets = empty.propose().unmatched_targets
  expect targets.size == 2
  expect targets.all(left => left.reason is :unconvincing and left.nearest.is_empty())
  expect listed(empty).sorted() == ["Gewicht > weight (missing)", "Rabatt > discount (missing)"]
  expect empty.memory() == first.memory()
}

fn survey() -> Memory {
  confirmed_in_order(columns(["Discount %", "Q1_1"]), columns(["rate", "answer"]))
}

test "other signs and numbers are missing, and two spellings of one name are repeated" {
  target = columns(["rate", "answer"])
  expect listed(Matcher(columns(["Discount $", "Q11"]), target, memory: survey()))
    == ["Discount % > rate (missing)", "Q1_1 > answer (missing)"]
  expect listed(Matcher(columns(["Q1_1", "q1_1"]), target, memory: survey()))
    == ["Discount % > rate (missing)", "Q1_1 > answer (repeated)"]
}

test "a confirmation of kinds that are now incompatible isn't recalled" {
  matcher = Matcher(
    columns(["Discount %", "Q1_1"]),
    [column("rate", kind: :decimal), column("answer")],
    Options { incompatible: [(:text, :decimal)] },
    survey(),
  )

  expect listed(matcher) == ["Discount % > rate (incompatible)"]
  expect matcher.propose().unmatched_sources[0].field == 0
}

test "deciding a changed pair again saves its new formats" {
  source = [column("Kunde", ["10442"])]
  var february = after(january(), source)
  february.confirm(february.pair(["Kunde"], ["name"]))
  expect listed(february)[0] == "Kunde > name (changed)"
  expect listed(after(february, source))
    == ["Ruf-Nr > phone (missing)", "Title > job_title (missing)"]
}

test "a month with no values doesn't hide a change in the next" {
  february = after(january(), [column("Kunde", ["N/A"])])
  expect listed(after(february, [column("Kunde", ["10442"])]))[0] == "Kunde > name (changed)"
}

test "a decision doesn't fall while its path fits several fields" {
  var february = after(january(), columns(["Kunde", "KUNDE"]))
  february.reject(Pair { source: 0, target: 0 })
  expect february.memory() == january().memory()
}
