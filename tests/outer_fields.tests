// A bare name, where a subgroup and a group around it each have the field.

import colmatch { Field, Matcher, Options }
import ./helpers { column, expect_clear, leaves, mapping, record, schema, turned }

const user = `user{id, name, address{id, street, city}}`
const user_row = "id, name, street, city"

// Expects a name of b to be ambiguous between two fields of a, from either side.
fn expect_doubt(a: Str, b: Str, name: Str, fields: [Text], options: Options = Options {}) {
  is_mirrored = each(false, true)
  (source, target) = if is_mirrored { (b, a) } else { (a, b) }
  matcher = Matcher(schema(source), schema(target), options)
  own = if is_mirrored { matcher.target() } else { matcher.source() }
  other = if is_mirrored { matcher.source() } else { matcher.target() }
  found = matcher.propose().matches
      .first_where(each => other.label(turned(each.pair, is_mirrored).target) == name)
    else panic("the name is matched")

  next = if is_mirrored { found.other_targets[0] } else { found.other_sources[0] }
  labels = [found.pair, next.pair].map(pair => own.label(turned(pair, is_mirrored).source))
  expect found.status == :ambiguous
  expect labels.sorted() == fields.sorted()
}

test "the address's id isn't imported as the user's without asking" {
  options = Options { margin: each(50, 0, 1) }
  expect_doubt(user, user_row, "id", ["user.id", "user.address.id"], options)

  found = leaves(Matcher(schema(user), schema(user_row)))
  expect found.has("user.name > name (clear)")
  expect found.has("user.address.street > street (clear)")
  expect found.has("user.address.city > city (clear)")
}

test "rejecting either of the two leaves the other clear" {
  (rejected, left) = each(("user.id", "user.address.id"), ("user.address.id", "user.id"))
  var matcher = Matcher(schema(user), schema(user_row))
  matcher.reject(matcher.pair(rejected.split('.').list(), ["id"]))
  expect leaves(matcher).has("{left} > id (clear)")
}

test "nor is the manager's name imported as the employee's without asking" {
  field = each("name", "email")
  expect_doubt(`employee{name, email, manager{name, email}}`, "name, email", field, [
    "employee.{field}",
    "employee.manager.{field}",
  ])
}

test "the outer field may be at the top, or a synonym" {
  outer = each("phone", "tel")
  expect_doubt("{outer}, address\{tel, street, city}", `row{phone, street, city}`, "row.phone", [
    outer,
    "address.tel",
  ])
}

test "a match that's barely convincing is asked about, and isn't lost" {
  fields: List<Text> = ["user.phone", "user.address.phone"]
  own = `user{phone, name, address{phone, street, city}}`
  expect_doubt(own, "phone_no, street, city", "phone_no", fields)
  expect_doubt(own, "phone, street, city", "phone", fields, Options { threshold: 650 })
}

test "a name that spells out a group around both fields doesn't tell them apart" {
  expect_doubt(`user{details{id, address{id, street, city}}}`, "user_id, street, city", "user_id", [
    "user.details.id",
    "user.details.address.id",
  ])
}

test "the inner field is clear under its group's counterpart" {
  pairs = ["id", "street", "city"].map(name => ("user.address.{name}", "address.{name}"))
  expect_clear(user, `address{id, street, city}`, pairs)
}

test "or under the group that was confirmed for it" {
  var matcher = Matcher(schema(user), schema(`row{id, street, city}`))
  matcher.confirm(matcher.pair(["user", "address"], ["row"]))
  expect leaves(matcher).has("user.address.id > row.id (clear)")
}

test "or where its group has moved to" {
  found = leaves(Matcher(schema(user), schema(`user{name}, place{id, street, city}`)))
  expect found.has("user.address.id > place.id (clear)")
}

test "the inner field is clear if the outer one has another match" {
  expect_clear(user, "user_id, id, street, city", [
    ("user.id", "user_id"),
    ("user.address.id", "id"),
    ("user.address.street", "street"),
    ("user.address.city", "city"),
  ])
}

test "a name that spells out the inner field's group is clear" {
  expect_clear(`id, customer{id, name}`, "customer_id, customer_name", [
    ("customer.id", "customer_id"),
    ("customer.name", "customer_name"),
  ])
}

test "an inner field that wins by its samples, its kind or its signs is clear" {
  ids: List<Str> = ["A-1001", "A-1002"]
  (outer, inner) = each(
    (column("id"), column("id", ids)),
    (column("id", ["ann@example.com"]), column("id", ids)),
    (column("id", [], :date), column("id", [], :integer)),
    (column("id"), column("id #")),
  )

  fields = [inner] + schema("street, city")
  matcher = Matcher([record("user", [outer, record("address", fields)])], fields)
  expect leaves(matcher).has("user.address.{inner.name} > {inner.name} (clear)")
}

test "a field that's in no group around the winner raises no doubt" {
  found = leaves(Matcher(schema(`user{id}, address{id, street, city}`), schema("id, street, city")))
  expect found.has("address.id > id (clear)")
}
