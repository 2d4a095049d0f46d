// Groups that have moved, and have another name.

import colmatch { Matcher }
import ./helpers { expect_clear, leaves, mapping, schema }

const orders = `order{number, date, buyer{id, name, email}}`
const tables = `order{id, date}, customer{id, name, email}`

// The pairs of these fields of one group and those of another.
fn moved(from: Str, to: Str, fields: [Str]) -> List<(Text, Text)> {
  fields.map(field => ("{from}.{field}", "{to}.{field}"))
}

test "the buyer's id isn't imported as the order's" {
  (target, customer) =
    each((tables, "customer"), (`order{id, date, customer{id, name, email}}`, "order.customer"))

  pairs =
    moved("order", "order", ["date"]) + moved("order.buyer", customer, ["id", "name", "email"])
  expect_clear(orders, target, pairs, each([], ["order"]))
}

test "the buyer's id follows once its name and e-mail address are confirmed" {
  var matcher = Matcher(schema(orders), schema(tables))
  for field in ["name", "email"] {
    matcher.confirm(matcher.pair(["order", "buyer", field], ["customer", field]))
  }

  expect leaves(matcher).has("order.buyer.id > customer.id (clear)")
}

test "a line's total isn't imported as the invoice's" {
  expect_clear(
    `invoice{number, lines{description, quantity, price, total}}`,
    `invoice{number, description, total}, positions{description, quantity, price, total}`,
    moved("invoice", "invoice", ["number"])
      + moved("invoice.lines", "positions", ["description", "quantity", "price", "total"]),
  )
}

test "with less than twice as many fields elsewhere, a group is an extra level" {
  found = mapping(
    Matcher(
      schema(`shipping{address{street, city, country}}`),
      schema(`billing{street, city, country}, shipping{street, city}`),
    )
  )

  expect found.has("shipping.address.street > shipping.street")
  expect found.has("shipping.address.city > shipping.city")
}

test "a group that may have moved to either of two goes to one, and is ambiguous" {
  matcher = Matcher(schema(orders), schema(tables + `, supplier{id, name, email}`))
  expect leaves(matcher) == [
    "order.date > order.date (clear)",
    "order.buyer.id > customer.id (ambiguous)",
    "order.buyer.name > customer.name (ambiguous)",
    "order.buyer.email > customer.email (ambiguous)",
  ]
}

test "a group is an extra level again once its move is rejected" {
  var matcher = Matcher(schema(orders), schema(tables))
  matcher.reject(matcher.pair(["order", "buyer"], ["customer"]))
  expect mapping(matcher).has("order.buyer.id > order.id")
}
