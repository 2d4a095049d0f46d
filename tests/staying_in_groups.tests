// Fields that a move mustn't take from their own group's counterpart.

import colmatch { Field, Matcher }
import random { Rng }
import ./drawing { add_path }
import ./helpers { mapping, schema }
import ./trials { Trial }

const deep_billing = `billing{details{name, address{street, city}}}, shipping{name, street, city}`

const deep_shipping =
  `billing{name, street, city}, shipping{recipient{name, address{street, city}}}`

const in_own_groups: List<Text> = [
  "billing.details.address.city > billing.city",
  "billing.details.address.street > billing.street",
  "billing.details.name > billing.name",
  "shipping.city > shipping.recipient.address.city",
  "shipping.name > shipping.recipient.name",
  "shipping.street > shipping.recipient.address.street",
]

test "billing and shipping don't trade their fields once both are confirmed" {
  var trial = Trial(schema(deep_billing), schema(deep_shipping))
  for group in ["billing", "shipping"] { trial.confirm(group, group) }
  expect trial.leaves() == in_own_groups.map(pair => "{pair} (clear)")
}

test "nor before, and each group goes to its namesake" {
  found = Trial(schema(deep_billing), schema(deep_shipping)).mapping()
  for pair in in_own_groups + ["billing > billing", "shipping > shipping"] {
    expect found.has(pair)
  }
}

test "nor where only a group further out has room" {
  trial = Trial(
    schema(`billing{zip, details{city}}, shipping{address{info{zip, city}}}`),
    schema(`billing{address{zip, city}}, shipping{zip, address{city}}`),
  )

  found = trial.mapping()
  expect found.has("billing.zip > billing.address.zip")
  expect found.has("billing.details.city > billing.address.city")
  expect found.has("shipping.address.info.zip > shipping.zip")
  expect found.has("shipping.address.info.city > shipping.address.city")
}

test "nor for a level of the same name in the other party" {
  trial = Trial(
    schema(`billing{info{address{name, street}}}`),
    schema(`billing{info{name}, street}, shipping{recipient{address{name, street}}}`),
  )

  expect trial.mapping().has("billing.info.address.street > billing.street")
}

test "nor once I skip a field" {
  var matcher = Matcher(schema(deep_billing), schema(deep_shipping))
  label = each("billing.details.name", "shipping.city")
  matcher.skip(matcher.source().find(label.split('.').list()))
  found = mapping(matcher)
  for pair in in_own_groups { expect found.has(pair) != pair.starts_with(label) }
}

test "a group still moves if one of its fields has no room, or would have to share it" {
  buyer = `buyer{name, address{street, city}}`
  (beside, kept) = each(
    ("date", "name, street"),
    ("city", "name, street, city"),
    (`shipping{city}`, `name, street, shipping{city}`),
  )

  trial = Trial(
    schema("order\{{beside}, {buyer}}"),
    schema("order\{{kept}}, customer\{name, address\{street, city}}"),
  )

  expect trial.leaves().has("order.buyer.name > customer.name (clear)")
}

test "the order's shipping address doesn't become the customer's when the buyer moves" {
  address = `address{street, city}`
  (more, moved) = each(("", "name email"), (address, "name email address.street address.city"))
  trial = Trial(
    schema("order\{shipping\{{address}}, buyer\{name, email, {more}}}"),
    schema("order\{shipping\{{address}}}, customer\{name, email, {address}}"),
  )

  staying = ["street", "city"].map(name => "order.shipping.address.{name}")
  expected = staying.map(label => "{label} > {label} (clear)")
    + moved.words().map(name => "order.buyer.{name} > customer.{name} (clear)")
  expect trial.leaves() == expected.sorted()
}

test "nor does the buyer take the order's date where the order lies in the customer" {
  trial = Trial(
    schema(`order{date, buyer{name, email, date}}`),
    schema(`customer{name, email, order{date}}, archive{order{year}}`),
  )

  expect trial.mapping().has("order.date > customer.order.date")
}

test "a subgroup keeps its fields wherever the customer lies" {
  (buyer, target, order) = each(
    ("", `order{address{city, zip}, customer{name, email, address{zip}}}`, "order"),
    (`address{zip}`, `customer{name, email, order{address{zip}}}`, "customer.order"),
  )

  trial = Trial(schema("order\{address\{city, zip}, buyer\{name, email, {buyer}}}"), schema(target))
  expect trial.mapping().has("order.address.zip > {order}.address.zip")
}

test "a moved group takes along a subgroup that's named like the group that it has left" {
  trial = Trial(
    schema(`order{total, buyer{name, email, orders{date}}}`),
    schema(`order{total, date}, customer{name, email, orders{date}}`),
  )

  expect trial.leaves().has("order.buyer.orders.date > customer.orders.date (clear)")
}

// The rest draws whole families of such schemas.

const parties: List<Text> = ["billing", "shipping"]
const plain_names: List<Text> = ["name", "street", "city"]

// `depths` says how many of the levels each plain field of each party lies in.
fn laid_out(depths: [List<Int>], levels: [Text]) -> List<Field> {
  var fields = List<Field>()
  for at, party in parties {
    for field, depth in depths[at] {
      add_path(edit fields, [copy party] + levels[..depth] + [copy plain_names[field]], [])
    }
  }

  fields
}

test "a field stays with its party, however deep each field lies on either side" (seed: u32) {
  var rng = random.new(seed)
  depths = List.filled_by(4, _ => plain_names.map(_ => rng.below(4)))
  var own_levels: List<Text> = ["details", "address", "info"]
  var other_levels: List<Text> = ["recipient", "address", "block"]
  rng.shuffle(edit own_levels)
  rng.shuffle(edit other_levels)

  // Each party may be laid out as the other one is in the first schema.
  other_depths = if rng.below(2) == 0 { depths[..2].reversed() } else { copy depths[2..] }
  var trial = Trial(laid_out(depths[..2], own_levels), laid_out(other_depths, other_levels))
  for party in parties[..rng.below(3)] { trial.confirm(party, party) }

  plain = trial.outcomes().filter(found => found.is_plain)
  expect plain.size == 6
  for found in plain {
    (from, to) = (found.from.split('.').list(), found.to.split('.').list())
    expect from.first() == to.first() and from.last() == to.last()
  }
}

const bystanders: List<Text> = ["order.shipping", "shipping", "address", "order.address"]
const subgroups: List<Text> = ["", ".address", ".geo", ".address.geo"]

fn with_labels(labels: [Text]) -> List<Field> {
  var fields = List<Field>()
  for label in labels {
    add_path(edit fields, label.split('.').map(name => copy name), [])
  }

  fields
}

// Some of the names of an address.
fn draw_names(edit rng: Rng, least: Size) -> List<Text> {
  var names: List<Text> = ["street", "city", "zip"]
  rng.shuffle(edit names)
  copy names[..least + rng.below(4 - least)]
}

test "a move takes no field outside the moved group from its own group's counterpart" (seed: u32) {
  var rng = random.new(seed)
  customer = if rng.below(3) == 0 { "order.customer" } else { "customer" }
  group = bystanders[rng.below(4)] + subgroups[rng.below(4)]
  staying = draw_names(edit rng, 1).map(name => "{group}.{name}")

  // Either end of the move may have some of the same names, in a subgroup of the same name.
  [a, b] = ["order.buyer", customer].map(end => {
    subgroup = subgroups[rng.below(4)]
    rivals = draw_names(edit rng, 0).map(name => "{end}{subgroup}.{name}")
    with_labels(staying + ["order.date", "{end}.name", "{end}.email"] + rivals)
  }) else panic("there are two")

  var trial = Trial(a, b)
  if rng.below(4) == 0 { trial.confirm("order", "order") }
  found = trial.mapping()
  for label in staying { expect found.has("{label} > {label}") }
}
