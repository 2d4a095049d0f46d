// What recalled decisions do to proposals, from month to month.

import colmatch { Matcher, Memory, NotAMemory, Pair, Status }
import ./helpers { column, columns, leaves, schema }
import ./months { after, confirmed_in_order, january, listed, respelled }

test "last month's decisions act on respelled columns, and don't count as mine" {
  february = after(january(), respelled())
  expect leaves(february) == ["ruf_nr > phone (remembered)", "kunde > name (remembered)"]

  proposal = february.propose()
  expect proposal.matches.all(found => found.score == 1000)
  expect proposal.unmatched_sources.map(left => (left.field, left.nearest.size)) == [(0, 0)]

  pair = Pair { source: each(0..3), target: each(0..3) }
  expect not february.is_confirmed(pair) and not february.is_rejected(pair)
}

test "deciding a saved pair replaces the saved decision" {
  var february = after(january(), respelled())
  february.reject(february.pair(["ruf_nr"], ["phone"]))
  february.confirm(february.pair(["TITLE"], ["job_title"]))
  february.confirm(february.pair(["kunde"], ["name"]))
  expect leaves(february) == ["TITLE > job_title (confirmed)", "kunde > name (confirmed)"]
  expect leaves(after(february, respelled()))
    == ["TITLE > job_title (remembered)", "kunde > name (remembered)"]
}

test "a confirmation replaces the saved ones of both its fields" {
  var february = after(january(), respelled())
  february.confirm(february.pair(["ruf_nr"], ["name"]))
  expect leaves(february) == ["ruf_nr > name (confirmed)"]
  expect listed(after(february, [])) == ["Title > job_title (missing)", "ruf_nr > name (missing)"]
}

fn renamed_phone() -> Matcher {
  var february = after(january(), columns(["Kunde", "Anschluss"]))
  expect leaves(february) == ["Kunde > name (remembered)"]
  february.confirm(february.pair(["Anschluss"], ["phone"]))
  february
}

test "a column that's absent for a month isn't forgotten" {
  name = each("Ruf-Nr", "Anschluss")
  expect leaves(after(renamed_phone(), columns([name]))) == ["{name} > phone (remembered)"]
}

test "two confirmations of one field are contested until I choose" {
  both = columns(["Ruf-Nr", "Anschluss"])
  var march = after(renamed_phone(), both)
  expect leaves(march) == []
  expect listed(march) == [
    "Anschluss > phone (contested)",
    "Kunde > name (missing)",
    "Ruf-Nr > phone (contested)",
    "Title > job_title (missing)",
  ]

  march.confirm(march.pair(["Anschluss"], ["phone"]))
  april = after(march, both)
  expect leaves(april) == ["Anschluss > phone (remembered)"]
  expect listed(april) == ["Kunde > name (missing)", "Title > job_title (missing)"]
}

test "a contested confirmation whose rival falls is only recalled next time" {
  both = columns(["Ruf-Nr", "Anschluss"])
  var march = after(renamed_phone(), both)
  march.reject(march.pair(["Anschluss"], ["phone"]))
  expect leaves(march) == [] and leaves(after(march, both)) == ["Ruf-Nr > phone (remembered)"]
}

test "a column hasn't changed if it keeps a format or has no values, in either schema" {
  phones = column("col2", ["+1 512 555 0100"])
  before = [column("col1", ["ann@x.com"]), phones]
  now = [each(column("col1", ["bo@y.org", "ask Bo"]), column("col1", ["N/A"])), phones]
  named = columns(["email", "phone"])
  expect leaves(Matcher(now, named, memory: confirmed_in_order(before, named)))
    == ["col1 > email (remembered)", "col2 > phone (remembered)"]
  expect leaves(Matcher(named, now, memory: confirmed_in_order(named, before)))
    == ["email > col1 (remembered)", "phone > col2 (remembered)"]
}

test "names with the same signs and numbers are remembered" {
  target = columns(["rate", "answer"])
  memory = confirmed_in_order(columns(["Discount %", "Q1_1"]), target)
  expect leaves(Matcher(columns(["discount%", "q1.1"]), target, memory: memory))
    == ["discount% > rate (remembered)", "q1.1 > answer (remembered)"]
}

test "a remembered group takes its fields along" {
  source = schema(`Rechnung{street, city}, Lieferung{street, city}`)
  target = schema(`shipping{street, city}, billing{street, city}`)
  var first = Matcher(source, target)
  groups = first.pair(["Rechnung"], ["billing"])
  first.confirm(groups)

  next = Matcher(source, target, memory: Memory(first.memory()))
  expect next.propose().matches.any(found => found.pair == groups and found.status is :remembered)
  expect leaves(next).has("Rechnung.street > billing.street (clear)")
  expect leaves(next).has("Lieferung.city > shipping.city (clear)")
}

test "dots, quotation marks, backslashes and line breaks in names survive saving" {
  odd = "c\"d\\e\nf"
  source = schema(`a.b, a{b}`) + [column(odd)]
  target = columns(["x", "y", "z"])
  var first = Matcher(source, target)
  pairs = [first.pair(["a.b"], ["x"]), first.pair(["a", "b"], ["y"]), first.pair([odd], ["z"])]
  for pair in pairs { first.confirm(pair) }

  text = first.memory()
  matches = Matcher(source, target, memory: Memory(text)).propose().matches
  expect matches.map(found => (found.pair, found.status))
    == pairs.map(pair => (pair, Status.remembered))
  expect Memory(text[..text.size / 2]) fails NotAMemory {}
}

test "any name survives saving" (a: Text, b: Text) {
  (source, target) = (columns([a]), columns([b]))
  memory = confirmed_in_order(source, target)
  expect leaves(Matcher(source, target, memory: memory)) == ["{a} > {b} (remembered)"]
  expect listed(Matcher([], [], memory: memory)) == ["{a} > {b} (missing)"]
}

test "the memory of a matcher with no decisions changes nothing" {
  (source, target) = (schema(`name, a{b}`), schema("b, name"))
  plain = Matcher(source, target)
  next = Matcher(source, target, memory: Memory(plain.memory()))
  expect next.propose() == plain.propose() and listed(next) == []
}
