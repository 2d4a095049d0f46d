// A field's bare name, beside one that spells out a group further out than the field's own.

import colmatch { Matcher, Options }
import ./drawing { Owner, Style }
import ./helpers { column, leaves, mapping, record, schema }
import ./trials { doubted_between, expect_clear }

const order = `order{order_number, lines{id, sku, qty}}`
const line_row = "id, order_id, sku, qty"

const customer = `customer{details{id, name}}`

test "a line's id isn't imported as the order's without asking" {
  options = Options { margin: each(50, 0, 1) }
  expect doubted_between("order.lines.id", order, line_row, options) == ["order_id", "id"]

  found = leaves(Matcher(schema(order), schema(line_row)))
  expect found[1..] == ["order.lines.sku > sku (clear)", "order.lines.qty > qty (clear)"]
}

test "nor is an address's id imported as the user's" {
  expect doubted_between("user.address.id", `user{address{id, city}}`, "id, user_id, city")
    == ["user_id", "id"]
}

test "the input can't tell that from an id in an extra level" {
  expect doubted_between("customer.details.id", customer, "id, customer_id, name")
    == ["customer_id", "id"]
}

test "the bare name is clear once the fuller one is rejected" {
  var matcher = Matcher(schema(order), schema(line_row))
  matcher.reject(matcher.pair(["order", "lines", "id"], ["order_id"]))
  expect leaves(matcher).has("order.lines.id > id (clear)")
}

test "the fuller name is clear once the bare one is rejected" {
  var matcher = Matcher(schema(customer), schema("id, customer_id, name"))
  matcher.reject(matcher.pair(["customer", "details", "id"], ["id"]))
  expect leaves(matcher).has("customer.details.id > customer_id (clear)")
}

test "the fuller name is clear if the bare one is missing, or goes to another field" {
  expect_clear(customer, "customer_id, name", [
    ("customer.details.id", "customer_id"),
    ("customer.details.name", "name"),
  ])

  expect_clear(`id, customer{details{id}}`, "id, customer_id", [
    ("id", "id"),
    ("customer.details.id", "customer_id"),
  ])
}

test "a name that spells out the field's own group is clear beside both" {
  expect_clear(order, "id, order_id, line_id, sku, qty", [
    ("order.lines.id", "line_id"),
    ("order.lines.sku", "sku"),
    ("order.lines.qty", "qty"),
  ])
}

test "the fuller name is clear if either of two fields is sure to take the bare one" {
  found = leaves(Matcher(schema(`id, ID, customer{details{id}}`), schema("id, customer_id")))
  expect found.has("customer.details.id > customer_id (clear)")
}

test "but not if only the order of the fields gives the bare one away" {
  (x, y) = (`x{id, customer_id}`, `y{id, customer_id}`)
  var matcher = Matcher(schema(`id, customer{details{id}}`), schema(each("{x}, {y}", "{y}, {x}")))
  for name in ["id", "customer_id"] {
    matcher.reject(matcher.pair(["customer", "details", "id"], ["y", name]))
  }

  expect leaves(matcher).has("customer.details.id > x.customer_id (ambiguous)")
}

test "the bare name comes before that of a group still further out" {
  field = "shop.order.lines.id"
  expect doubted_between(field, `shop{order{lines{id}}}`, "id, shop_id, order_id")
    == ["order_id", "id"]
}

test "the doubt stays where another rule holds the bare name far down" {
  found = leaves(
    Matcher(
      schema(`product{id, item{item{date}, product{name}}}`),
      schema(`id, item{date, name, row{date, product_date}}`),
    )
  )

  expect found.has("product.item.item.date > item.row.product_date (ambiguous)")
}

test "a name that has the field's samples too wins by those, and is clear" {
  ids: List<Str> = ["C-1001", "C-1002"]
  matcher = Matcher(
    [record("customer", [record("details", [column("id", ids)])])],
    [column("id"), column("customer_id", ids)],
  )

  expect leaves(matcher) == ["customer.details.id > customer_id (clear)"]
}

test "the fields of a group that's in doubt go with it, and are in doubt too" {
  own = `customer{a, b, c, details{address{street, city}}}`
  other = `row{a, b, c}, address{street, city}, customer_address{street, city}`
  field = each("", ".street", ".city")
  expect doubted_between("customer.details.address{field}", own, other)
    == ["customer_address{field}", "address{field}"]
}

test "the customer's address isn't imported as the row's own without asking" {
  own = `customer{details{address{street, city}}}`
  other = `address{street, city}, customer_address{street, city}`
  field = each("", ".street", ".city")
  expect doubted_between("customer.details.address{field}", own, other)
    == ["customer_address{field}", "address{field}"]
}

test "a group further out has no lead once it's confirmed, even as a fuller name" {
  var matcher = Matcher(
    schema(`customer{details{id}}`),
    schema(`id, customer_id, details{x}, customer_details{x}`),
  )

  matcher.confirm(matcher.pair(["customer"], ["customer_details"]))
  expect mapping(matcher).has("customer.details.id > id")
}

// The rest draws whole families of such schemas.

table Part  | contents: Str {
  address   | `{street, city}`
  card      | `{issuer, expiry}`
  signature | ""
}

// Some parts of an owner that lie under extra levels. The other schema has both names of each.
type Parts { owner: Owner, style: Style, parts: List<Part>, is_deeper: Bool, is_in_row: Bool }

test "whatever a field holds, the name of a group further out wins and is asked about" (
  drawn: Parts,
) {
  Parts { owner, style, is_deeper, is_in_row, .. } = drawn

  // Only a group's own name counts when it's run together with the field's.
  if style is :run_together { return }

  parts = Part.all.filter(part => drawn.parts.has(part))
  levels: List<Str> = if is_deeper {
    [owner.text, "profile", "details"]
  } else {
    [owner.text, "details"]
  }

  bare = parts.map(part => "{part}{part.contents}").join(", ")
  fuller = parts.map(part => style.join(owner, part.name) + part.contents).join(", ")
  own = "{levels.join("\{")}\{{bare}{"}".repeat(levels.size)}"
  other = if is_in_row { "row\{{bare}, {fuller}}" } else { "{bare}, {fuller}" }
  place = if is_in_row { "row." } else { "" }
  for part in parts {
    field = "{levels.join(".")}.{part}"
    expect doubted_between(field, own, other)
      == ["{place}{style.join(owner, part.name)}", "{place}{part}"]
  }
}
