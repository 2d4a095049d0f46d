// A field's bare name, and one somewhere else that spells out the field's own group.

import colmatch { Matcher }
import ./helpers { expect_clear, leaves, mapping, schema }

const billing = `billing{street, city}`
const addresses = `billing_street, billing_city, shipping{street, city}`

const order = `order{date, customer{id, name}}`
const order_row = `order{date, customer_id, customer_name, product{id, name}}`

const customer = `customer{id, name}`
const tables = `row{customer_id, customer_name}, product{id, name}`

test "the billing address isn't imported as the shipping address" {
  expect_clear(billing, addresses, [
    ("billing.street", "billing_street"),
    ("billing.city", "billing_city"),
  ])
}

test "a customer isn't imported as the product in the same order" {
  pairs: List<(Text, Text)> = [
    ("order.date", "order.date"),
    ("order.customer.id", "order.customer_id"),
    ("order.customer.name", "order.customer_name"),
  ]

  expect_clear(order, order_row, pairs, each([], ["order"]))
}

test "a fuller name wins from inside another group" {
  expect_clear(customer, tables, [
    ("customer.id", "row.customer_id"),
    ("customer.name", "row.customer_name"),
  ])
}

test "the bare names win in the group that was confirmed" {
  var matcher = Matcher(schema(billing), schema(addresses))
  matcher.confirm(matcher.pair(["billing"], ["shipping"]))
  expect leaves(matcher)
    == ["billing.street > shipping.street (clear)", "billing.city > shipping.city (clear)"]
}

test "the bare names win in a group whose name corresponds" {
  expect_clear(customer, `customer_id, customer_name, client{id, name}`, [
    ("customer.id", "client.id"),
    ("customer.name", "client.name"),
  ])
}

test "the bare names win where their group has moved to" {
  expect_clear(
    `order{date, buyer{id, name, email}}`,
    `order{date, buyer_id}, customer{id, name, email}`,
    [
      ("order.date", "order.date"),
      ("order.buyer.id", "customer.id"),
      ("order.buyer.name", "customer.name"),
      ("order.buyer.email", "customer.email"),
    ],
  )
}

test "a bare name is matched where the fuller one is rejected, or confirmed for another field" {
  var matcher = Matcher(schema("{billing}, road"), schema(addresses))
  if each(false, true) {
    matcher.reject(matcher.pair(["billing", "street"], ["billing_street"]))
  } else {
    matcher.confirm(matcher.pair(["road"], ["billing_street"]))
  }

  expect mapping(matcher).has("billing.street > shipping.street")
}
