import colmatch { Matcher, Options, Status }
import ./helpers { column, columns, mapping, record }

fn statuses(matcher: Matcher) -> List<Status> { matcher.propose().matches.map(each => each.status) }

test "a tie on either side is ambiguous, even with no margin and no runners-up" {
  one = columns(["phone"])
  two = columns(["home phone", "work phone"])
  options = each(Options {}, Options { margin: 0, runners_up: 0 })
  expect statuses(Matcher(one, two, options)) == [:ambiguous]
  expect statuses(Matcher(two, one, options)) == [:ambiguous]
}

test "a lead has to be more than the margin" {
  one = columns(["phone"])
  two = columns(["phone", "work phone"])
  found = Matcher(one, two).propose().matches[0]
  lead = found.score - found.other_targets[0].score
  expect found.status == :clear
  expect statuses(Matcher(one, two, Options { margin: lead })) == [:ambiguous]
  expect statuses(Matcher(one, two, Options { margin: lead - 1 })) == [:clear]
}

test "a rival just below the threshold still counts" {
  one = columns(["phone"])
  two = [column("phone"), column("phone", [], :unknown)]
  threshold = Matcher(one, two).propose().matches[0].score
  expect statuses(Matcher(one, two, Options { threshold })) == [:ambiguous]
}

test "rejecting the rival ends the doubt" {
  var matcher = Matcher(columns(["phone"]), columns(["home phone", "work phone"]))
  matcher.reject(matcher.pair(["phone"], ["home phone"]))
  expect mapping(matcher) == ["phone > work phone"] and statuses(matcher) == [:clear]
}

test "one confirmation ends the doubt about two whole groups" {
  address = columns(["street", "city", "zip", "country"])
  var matcher = Matcher(
    [record("a", address), record("b", address)],
    [record("x", address), record("y", address)],
  )

  expect statuses(matcher) == List.filled(10, Status.ambiguous)
  matcher.confirm(each(matcher.pair(["a"], ["y"]), matcher.pair(["a", "zip"], ["y", "zip"])))
  expect statuses(matcher).size == 10 and not statuses(matcher).has(:ambiguous)
}

test "an unmatched field says why" {
  proposal = Matcher(
    columns(["phone", "phone", "work phone", "email", "work email", "weight"]),
    columns(["phone", "phone", "email"]),
  ).propose()

  expect proposal.unmatched_sources.map(each => each.reason) == [:ambiguous, :outbid, :unconvincing]
}
