// What a skip does to the other fields.

import colmatch { Matcher }
import ./helpers { leaves, mapping, schema }

// Skips the fields with these labels.
fn skipping(source: Str, target: Str, labels: [Str]) -> Matcher {
  var matcher = Matcher(schema(source), schema(target))
  for label in labels { matcher.skip(matcher.source().find(label.split('.').list())) }
  matcher
}

test "skipped fields don't count against their group" {
  matcher = skipping(`a{city, x1, x2, x3}, b{city, y1}`, `c{city}`, ["a.x1", "a.x2", "a.x3"])
  expect mapping(matcher) == ["a > c", "a.city > c.city"]
}

test "a field whose siblings are all skipped has none to compare" {
  matcher = skipping(`phone, email`, `phone, email`, ["email"])
  expect leaves(matcher) == ["phone > phone (clear)"]
  expect matcher.propose().matches[0].evidence.siblings is none
}

const moved_buyer: List<Text> = [
  "order.buyer.id > customer.id (clear)",
  "order.buyer.name > customer.name (clear)",
  "order.buyer.email > customer.email (clear)",
]

test "a skipped group doesn't keep its namesake from a group that has moved there" {
  matcher = skipping(
    `order{buyer{id, name, email}}, customer{id, name, email}`,
    `order{id}, customer{id, name, email}`,
    ["customer"],
  )

  expect leaves(matcher) == moved_buyer
}

test "the rest of a moved group stays where it has moved to" {
  matcher = skipping(`order{buyer{id, name, email}}`, `order{id}, customer{id, name, email}`, [
    "order.buyer.name", "order.buyer.email",
  ])

  expect leaves(matcher) == moved_buyer[..1]
}

test "skipped fields don't stop a move" {
  matcher = skipping(
    `order{id, name, email}, customer{id, name, email}`,
    `order{buyer{id, name, email}}`,
    ["order.name", "order.email"],
  )

  expect leaves(matcher).has("customer.id > order.buyer.id (clear)")
}

test "an extra level doesn't move for the sake of its skipped fields" {
  matcher = skipping(
    `order{details{id, name, email}}`,
    `order{id, name, email}, customer{id, name, email}`,
    ["order.details.name", "order.details.email"],
  )

  expect mapping(matcher).has("order.details.id > order.id")
}

test "a skipped field leaves no doubt over its namesake further in" {
  (source, target) = (`user{id, address{id, street, city}}`, `id, street, city`)
  expect leaves(skipping(source, target, [])).any(line => line.ends_with("> id (ambiguous)"))
  expect leaves(skipping(source, target, ["user.id"])).has("user.address.id > id (clear)")
}

test "a skipped name holds back no bare name, and none with other signs" {
  expect leaves(skipping(`id, customer_id`, `customer{id}`, ["customer_id"]))
    == ["id > customer.id (clear)"]
  expect leaves(skipping(`Disc %, Discount $`, `Discount %`, ["Disc %"]))
    == ["Discount $ > Discount % (clear)"]
}

test "a skipped bare name leaves no doubt over the name of a group further out" {
  expect leaves(skipping(`id, customer_id`, `customer{details{id}}`, ["id"]))
    == ["customer_id > customer.details.id (clear)"]
}

test "a name still means its group's own field when that's skipped, until I reject it" {
  var matcher = skipping(`order{id, lines{id}}`, `order_id`, ["order.id"])
  expect leaves(matcher) == []
  matcher.reject(matcher.pair(["order", "id"], ["order_id"]))
  expect mapping(matcher) == ["order.lines.id > order_id"]
}
