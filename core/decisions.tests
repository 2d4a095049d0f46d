fn undecided() -> Decisions {
  Decisions([:text, :text, :date], [:text, :text, :boolean], [(:boolean, :date)])
}

fn pair(source: Size, target: Size) -> Pair { Pair { source, target } }

test "confirming a pair closes both of its fields" {
  var decisions = undecided()
  decisions.confirm(pair(0, 1))
  expect decisions.confirmed.has(pair(0, 1)) and decisions.is_open(pair(1, 0))
  expect decisions.confirm(each(pair(0, 0), pair(1, 1))) fails :taken(Pair { source: 0, target: 1 })
}

test "a decision can be repeated, but not reversed" {
  var decisions = undecided()
  for _ in 0..2 {
    decisions.confirm(pair(0, 0))
    decisions.reject(pair(1, 1))
  }

  expect decisions.reject(pair(0, 0)) fails :was_confirmed
  expect decisions.confirm(pair(1, 1)) fails :was_rejected
  expect not decisions.is_open(pair(1, 1)) and decisions.is_open(pair(1, 2))
}

test "incompatible kinds can't be confirmed, whichever was declared first" {
  kinds: (Kind, Kind) = each((Kind.date, Kind.boolean), (Kind.boolean, Kind.date))
  var decisions = Decisions([:date], [:boolean], [kinds])
  expect decisions.confirm(pair(0, 0)) fails :incompatible_kinds
}

test "a decision has to be about fields that exist" {
  var decisions = undecided()
  outside = each(pair(3, 0), pair(0, 3))
  expect decisions.confirm(outside) fails :no_such_field
  expect decisions.reject(outside) fails :no_such_field
}
