// A field's bare name, and one somewhere else that spells out the field's own group.

import colmatch { Matcher }
import ./helpers { leaves, mapping, schema }
import ./trials { Trial, expect_clear }

const billing = `billing{street, city}`
const addresses = `billing_street, billing_city, shipping{street, city}`

const order = `order{date, customer{id, name}}`
const order_row = `order{date, customer_id, customer_name, product{id, name}}`

const customer = `customer{id, name}`
const tables = `row{customer_id, customer_name}, product{id, name}`

test "the billing address isn't imported as the shipping address" {
  expect_clear(billing, addresses, [
    ("billing.street", "billing_street"),
    ("billing.city", "billing_city"),
  ])
}

test "a customer isn't imported as the product in the same order" {
  pairs: List<(Text, Text)> = [
    ("order.date", "order.date"),
    ("order.customer.id", "order.customer_id"),
    ("order.customer.name", "order.customer_name"),
  ]

  expect_clear(order, order_row, pairs, each([], ["order"]))
}

test "a fuller name wins from inside another group" {
  expect_clear(customer, tables, [
    ("customer.id", "row.customer_id"),
    ("customer.name", "row.customer_name"),
  ])
}

test "bare names that lose are no reason to match their group" {
  (own, other, stranger) = each(
    (billing, addresses, "shipping"),
    (order, order_row, "order.product"),
    (customer, tables, "product"),
  )

  var trial = Trial.in_order(schema(own), schema(other))
  if own == order and each(false, true) { trial.confirm("order", "order") }
  expect not trial.outcomes().any(found => found.to.starts_with(stranger))
}

test "the bare names win in the group that was confirmed" {
  var matcher = Matcher(schema(billing), schema(addresses))
  matcher.confirm(matcher.pair(["billing"], ["shipping"]))
  expect leaves(matcher)
    == ["billing.street > shipping.street (clear)", "billing.city > shipping.city (clear)"]
}

test "the bare names win in a group whose name corresponds" {
  expect_clear(customer, `customer_id, customer_name, client{id, name}`, [
    ("customer.id", "client.id"),
    ("customer.name", "client.name"),
  ])
}

test "the bare names win where their group has moved to" {
  expect_clear(
    `order{date, buyer{id, name, email}}`,
    `order{date, buyer_id}, customer{id, name, email}`,
    [
      ("order.date", "order.date"),
      ("order.buyer.id", "customer.id"),
      ("order.buyer.name", "customer.name"),
      ("order.buyer.email", "customer.email"),
    ],
  )
}

test "a bare name is matched where the fuller one is rejected, or confirmed for another field" {
  var matcher = Matcher(schema("{billing}, road"), schema(addresses))
  if each(false, true) {
    matcher.reject(matcher.pair(["billing", "street"], ["billing_street"]))
  } else {
    matcher.confirm(matcher.pair(["road"], ["billing_street"]))
  }

  expect mapping(matcher).has("billing.street > shipping.street")
}

test "a fuller name in the group's own counterpart beats a bare name outside" {
  expect_clear(billing, `billing{billing_street, billing_city}, shipping{street, city}`, [
    ("billing.street", "billing.billing_street"),
    ("billing.city", "billing.billing_city"),
  ])
}

test "a second counterpart doesn't take away the exception under the first" {
  place = `{customer{id, customer_id}}`
  found = leaves(Matcher(schema(`customer{id}`), schema("x{place}, y{place}")))
  expect found == ["customer.id > x.customer.id (ambiguous)"]
}

test "a fuller name in a group that's confirmed for another doesn't leave the confirmed one" {
  var matcher = Matcher(
    schema(`order{customer{id}}, parcel{weight}`),
    schema(`order{id, line{weight, customer_id}}`),
  )

  matcher.confirm(matcher.pair(["order"], ["order"]))
  matcher.confirm(matcher.pair(["parcel"], ["order", "line"]))
  expect mapping(matcher).has("order.customer.id > order.id")
}

test "fuller names don't split a group between two places that each have one of them" {
  found = leaves(
    Matcher(
      schema(`order{buyer{id, name}}`),
      schema(`order{id}, x{buyer_id, name}, y{id, buyer_name}`),
    )
  )

  expect found
    == ["order.buyer.id > x.buyer_id (ambiguous)", "order.buyer.name > x.name (ambiguous)"]
}

test "the own group's name beats that of a group further out, from anywhere" {
  expect_clear(`order{lines{id}}`, `id, order_id, row{line_id}`, [
    ("order.lines.id", "row.line_id"),
  ])
}

test "a subgroup takes its fields along to a fuller name somewhere else" {
  expect_clear(
    `customer{address{street, city}}`,
    `address{street, city}, row{customer_address{street, city}}`,
    [
      ("customer.address.street", "row.customer_address.street"),
      ("customer.address.city", "row.customer_address.city"),
    ],
  )
}

test "a fuller name that another group's field takes holds no bare name back" {
  matcher = Matcher(
    schema(`order{customer{id, name}}, invoice{customer{id, age}}`),
    schema(`row{customer_id, name}, product{id, name}`),
  )

  expect mapping(matcher).has("order.customer.id > row.customer_id")
  expect mapping(matcher).has("invoice.customer.id > product.id")
  expect matcher.propose().matches.all(found => found.evidence.ceiling is none)
}

test "the groups of the bare names are still matched where other fields take the fuller ones" {
  own = schema("{billing}, billing_street, billing_city")
  expect mapping(Matcher(own, schema(addresses))) == [
    "billing > shipping",
    "billing.street > shipping.street",
    "billing.city > shipping.city",
    "billing_street > billing_street",
    "billing_city > billing_city",
  ]
}
