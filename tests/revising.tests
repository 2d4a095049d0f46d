import colmatch { Matcher }
import ./helpers { columns, mapping, record }

// Nothing says which address is which.
fn two_addresses() -> Matcher {
  address = columns(["street", "city", "zip"])
  Matcher(
    [record("a", address), record("b", address)],
    [record("x", address), record("y", address)],
  )
}

const crossed: List<Text> = [
  "a > y",
  "a.street > y.street",
  "a.city > y.city",
  "a.zip > y.zip",
  "b > x",
  "b.street > x.street",
  "b.city > x.city",
  "b.zip > x.zip",
]

test "confirming two groups moves their children" {
  var matcher = two_addresses()
  expect mapping(matcher).has("a.city > x.city")
  matcher.confirm(matcher.pair(["a"], ["y"]))
  expect mapping(matcher) == crossed
  expect matcher.propose().matches[0].status == :confirmed
}

test "confirming one child moves its parent and its siblings" {
  var matcher = two_addresses()
  matcher.confirm(matcher.pair(["a", "city"], ["y", "city"]))
  expect mapping(matcher) == crossed
}

test "rejecting two groups moves their children" {
  var matcher = two_addresses()
  matcher.reject(matcher.pair(["a"], ["x"]))
  expect mapping(matcher).first_items(4) == crossed.first_items(4)
}

test "a confirmed pair stays, however unlike its fields are" {
  var matcher = Matcher(columns(["email", "x1"]), columns(["email"]))
  matcher.confirm(matcher.pair(["x1"], ["email"]))
  expect mapping(matcher) == ["x1 > email"]
}

test "a copy from before a decision doesn't have it" {
  var matcher = Matcher(columns(["email"]), columns(["email"]))
  before = matcher
  matcher.reject(matcher.pair(["email"], ["email"]))
  expect mapping(matcher) == [] and mapping(before) == ["email > email"]
}
