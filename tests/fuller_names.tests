// A field's bare name, beside one that spells out its group as well.

import colmatch { Matcher }
import ./helpers { expect_clear, leaves, mapping, schema }

const nested = `date, customer{id, name}`
const table_row = "id, date, customer_id, customer_name"

test "the customer's id isn't imported as the row's own" {
  pairs: List<(Str, Str)> = [
    ("date", "date"),
    ("customer.id", "customer_id"),
    ("customer.name", "customer_name"),
  ]
  expect_clear(nested, table_row, pairs)
  expect_clear("id, {nested}", table_row, pairs + [("id", "id")])
}

test "each foreign key goes to the name of its group" {
  expect_clear(
    `order{customer{id}, product{id}}`,
    `order{ID, ProductID, CustomerID}`,
    [("order.customer.id", "order.CustomerID"), ("order.product.id", "order.ProductID")],
    each([], ["order"]),
  )
}

test "a person's name isn't imported as the company's" {
  expect_clear("Name, Email, Company Name, Company Phone", `email, company{name, phone}`, [
    ("Email", "email"),
    ("Company Name", "company.name"),
    ("Company Phone", "company.phone"),
  ])
}

test "the bare name still wins under the group's own counterpart" {
  expect_clear(`customer{id, name}`, `customer{id, customer_id, name}`, [
    ("customer.id", "customer.id"),
    ("customer.name", "customer.name"),
  ])
}

test "the bare name is matched once the fuller one is rejected" {
  var matcher = Matcher(schema(nested), schema(table_row))
  matcher.reject(matcher.pair(["customer", "id"], ["customer_id"]))
  expect mapping(matcher).has("customer.id > id")
}
