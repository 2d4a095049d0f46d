// Fields that are alike but for the groups that they lie in.

import colmatch { Field, Matcher, Options, Status }
import ./helpers { Cutoffs, column, columns, free_score, leaves, mapping, record, wrapped }
import ./trials { Trial }

// A group with a street and a city, inside these extra levels.
fn place(name: Str, levels: [Str] = [], cities: [Str] = []) -> Field {
  record(name, wrapped(levels, [column("street"), column("city", cities)]))
}

// What `leaves` says if the street and the city of one group go to those of another.
fn moved(from: Str, to: Str, status: Status) -> List<Text> {
  ["{from}.street > {to}.street ({status})", "{from}.city > {to}.city ({status})"]
}

fn confirm_groups(edit matcher: Matcher, groups: [(Str, Str)]) {
  for (source, target) in groups { matcher.confirm(matcher.pair([source], [target])) }
}

test "an extra level doesn't send billing to shipping" {
  path = each("address", "details.address")
  levels = path.split('.').list()
  flat = [place("billing"), place("shipping")]
  deep = each(
    [place("shipping", levels), place("billing", levels)],
    [place("billing", levels), place("shipping", levels)],
  )

  found = Trial.in_order(flat, deep).mapping()
  for group in ["billing", "shipping"] {
    expect found.has("{group} > {group}") or found.has("{group} > {group}.{path}")
    for field in ["street", "city"] { expect found.has("{group}.{field} > {group}.{path}.{field}") }
  }
}

test "groups that nothing tells apart are ambiguous until they're confirmed" {
  var matcher =
    Matcher([place("a"), place("b")], [place("x", ["address"]), place("y", ["address"])])
  expect leaves(matcher)
    == moved("a", "x.address", :ambiguous) + moved("b", "y.address", :ambiguous)

  confirm_groups(edit matcher, [("a", "y"), ("b", "x")])
  expect leaves(matcher) == moved("a", "y.address", :clear) + moved("b", "x.address", :clear)
}

test "a group of the same name beats one of the same shape" {
  matcher = Matcher([place("shipping")], [place("billing"), place("shipping", ["address"])])
  [group, street, city] = mapping(matcher) else panic("all three are matched")
  expect group == "shipping > shipping" or group == "shipping > shipping.address"
  expect street == "shipping.street > shipping.address.street"
  expect city == "shipping.city > shipping.address.city"
}

test "confirmed groups outweigh a shared sample" {
  var matcher = Matcher(
    [place("billing", [], ["Oslo"]), place("shipping", [], ["Lima"])],
    [place("shipping", ["address"], ["Oslo"]), place("billing", ["address"], ["Lima"])],
  )

  confirm_groups(edit matcher, [("billing", "billing"), ("shipping", "shipping")])
  expect leaves(matcher)
    == moved("billing", "billing.address", :clear) + moved("shipping", "shipping.address", :clear)
}

test "confirming a group doesn't fence its fields in" {
  var matcher = Matcher(
    [record("billing", columns(["street", "city", "email"]))],
    [place("billing", ["address"]), column("email")],
  )

  confirm_groups(edit matcher, [("billing", "billing")])
  expect leaves(matcher)
    == moved("billing", "billing.address", :clear) + ["billing.email > email (clear)"]
}

test "a confirmation reaches down through any number of levels" {
  levels = List<Str>.filled(40, "level")
  var matcher = Matcher([place("a", levels)], [place("x", levels), place("y", levels)])
  confirm_groups(edit matcher, [("a", "y")])
  path = levels.join(".")
  expect leaves(matcher) == moved("a.{path}", "y.{path}", :clear)
}

test "the nearest confirmed group counts" {
  var matcher = Matcher([record("a", [place("b")])], [place("x"), record("y", [place("c", ["d"])])])
  confirm_groups(edit matcher, [("a", "x")])
  matcher.confirm(matcher.pair(["a", "b"], ["y", "c"]))
  expect leaves(matcher) == moved("a.b", "y.c.d", :clear)
}

test "a field goes outside if its twin inside is rejected, or holds something else" {
  emails = column("contact", ["ann@example.com"])
  inside = each(emails, column("contact", ["+47 555 01 001"]))
  var matcher = Matcher([record("a", [emails])], [record("x", wrapped(["w"], [inside])), emails])
  confirm_groups(edit matcher, [("a", "x")])
  if inside == emails {
    matcher.reject(matcher.pair(["a", "contact"], ["x", "w", "contact"]))
  }

  expect mapping(matcher).has("a.contact > contact")
}

test "a twin outside is held just out of reach, and is still a second choice" {
  city = column("city", ["Oslo"])
  var matcher = Matcher(
    [record("a", [city, city])],
    [record("x", [column("city")]), city],
    Options { margin: 300 },
  )
  confirm_groups(edit matcher, [("a", "x")])
  [_, inside, outside] = matcher.propose().matches else panic("all three are matched")
  expect inside.pair.target == 1 and inside.evidence.ceiling is none
  expect outside.score == inside.score - 301 and outside.evidence.ceiling == outside.score
}

test "an extra level isn't taken for the level of that name in another group" {
  matcher = Matcher(
    [place("shipping", ["address"])],
    [each(place("billing", ["address"]), place("billing_address")), place("shipping")],
  )

  expect leaves(matcher) == moved("shipping.address", "shipping", :clear)
}

test "extra levels of the same name don't make two groups alike" {
  levels: List<Str> = ["details", "address"]
  found = mapping(
    Matcher(
      [place("billing"), place("shipping", levels)],
      [place("billing", levels), place("shipping")],
    )
  )
  expect not found.has("shipping > billing")
}

test "a group keeps its fields when it's moved inside one that stood beside it" {
  customer = record("customer", columns(["id", "name"]))
  matcher = Matcher(
    [record("order", columns(["id", "name", "total"])), customer],
    [record("order", [column("total"), customer])],
  )

  expect leaves(matcher).has("customer.id > order.customer.id (clear)")
}

test "confirming a group doesn't break up one that was moved out of it" {
  customer = record("customer", columns(["id", "name"]))
  var matcher = Matcher(
    [record("order", [column("id"), customer])],
    [record("order", columns(["id"])), customer],
  )

  confirm_groups(edit matcher, [("order", "order")])
  expect mapping(matcher).has("order.customer > customer")
  expect leaves(matcher).has("order.customer.id > customer.id (clear)")
}

test "names alone don't make it clear that a field should leave its siblings" {
  // The product has a counterpart of its own, so the item can't have moved there.
  product = columns(["id", "name", "price", "weight", "colour"])
  matcher = Matcher(
    [
      record("order", [column("total"), record("item", product)]),
      record("product", columns(["x"])),
    ],
    [record("order", columns(["id", "total"])), record("product", product)],
  )

  expect leaves(matcher).has("order.item.id > order.id (ambiguous)")
}

test "a word that groups share breaks a tie, but leaves it ambiguous" {
  matcher = Matcher(
    [place("billing_info"), place("shipping_info")],
    [place("shipping_details", ["address"]), place("billing_details", ["address"])],
  )

  expect mapping(matcher).has("billing_info > billing_details.address")
  expect leaves(matcher)
    == moved("billing_info", "billing_details.address", :ambiguous)
      + moved("shipping_info", "shipping_details.address", :ambiguous)
}

test "half a name doesn't draw fields away from the group that has more of them" {
  order = columns(["id", "total", "date"])
  matcher = Matcher(
    [record("order", order)],
    [record("order_items", columns(["id", "quantity"])), record("purchase", order)],
  )

  expect leaves(matcher).has("order.id > purchase.id (clear)")

  nested = Matcher(
    [record("order", order)],
    [record("purchase", order + [record("order_items", columns(["id", "quantity"]))])],
  )

  expect mapping(nested).has("order.id > purchase.id")
}

test "confirming one field across two groups overrules their names" {
  groups = [place("billing"), place("shipping")]
  var matcher = Matcher(groups, groups)
  matcher.confirm(matcher.pair(["billing", "city"], ["shipping", "city"]))
  expect mapping(matcher).has("billing.street > shipping.street")
  expect mapping(matcher).has("shipping.street > billing.street")
}

test "confirming a field that has no counterpart inside leaves the others there" {
  var matcher = Matcher(
    [record("shipping", columns(["street", "city", "email"]))],
    [place("billing"), place("shipping", ["address"]), record("contact", columns(["email"]))],
  )

  matcher.confirm(matcher.pair(["shipping", "email"], ["contact", "email"]))
  expect leaves(matcher).first_items(2) == moved("shipping", "shipping.address", :clear)
}

test "groups that were rejected don't correspond, whatever their names" {
  var matcher =
    Matcher([place("billing")], [place("x", ["address"]), place("billing", ["address"])])
  matcher.reject(matcher.pair(["billing"], ["billing"]))
  expect leaves(matcher) == moved("billing", "x.address", :ambiguous)
}

test "an extra level doesn't weaken a match that's barely convincing" {
  flat = [record("order", columns(["qty", "weight"]))]
  deep = [record("order", wrapped(["line", "details"], columns(["quantity", "colour"])))]
  var trial = Trial.in_order(flat, deep)
  if each(false, true) { trial.confirm("order", "order") }
  expect trial.leaves() == ["order.qty > order.line.details.quantity (clear)"]
}

test "a weak match survives unlike extra levels on both sides" {
  phone = columns(["phone_no"])
  var matcher = Matcher(
    [record("a", wrapped(["contact", "home"], columns(["phone"])))],
    [record("x", wrapped(["home"], phone)), record("y", wrapped(["details"], phone))],
  )

  confirm_groups(edit matcher, [("a", "y")])
  expect leaves(matcher) == ["a.contact.home.phone > y.details.phone_no (clear)"]
}

test "a field stays at its own level if it has a twin there" {
  id = column("id")
  var matcher = Matcher(
    [record("order", [id, record("buyer", [id])])],
    [record("order", [record("person", [id]), id])],
  )

  if each(false, true) { confirm_groups(edit matcher, [("order", "order")]) }
  expect leaves(matcher)
    == ["order.id > order.id (clear)", "order.buyer.id > order.person.id (clear)"]
}

test "a level that has a counterpart isn't an extra one" {
  var matcher = Matcher(
    [record("order", [record("customer", columns(["name", "email"]))])],
    [record("order", [column("name"), record("customer", columns(["full name", "email"]))])],
  )

  confirm_groups(edit matcher, [("order", "order")])
  expect mapping(matcher).has("order.customer.name > order.customer.full name")
}

// The rest draws whole families of such schemas.

type Level = address | details | data_block
type Levels = List<Level> where it.size <= 6
type Town = unknown | oslo | lima

type Envelope = reply | order
type Envelopes = List<Envelope> where it.size <= 2

// How one schema lays out a group: the levels around its fields, and what lies beside those.
type Layout { levels: Levels, town: Town, has_extra: Bool, comes_first: Bool }

// The levels around all three groups, and the layout of each.
type Plan { outer: Envelopes, groups: [Layout; 3] }

fn Layout.group(self, name: Str, extra: Str) -> Field {
  group =
    place(name, @levels.map(level => level.name), if @town is :unknown { [] } else { [@town.name] })
  if @has_extra { record(name, [column(extra)] + group.children) } else { group }
}

fn Plan.fields(self, names: [Str], extra: Str) -> List<Field> {
  var groups = List<Field>()
  for at, layout in @groups {
    groups.insert(if layout.comes_first { 0 } else { groups.size }, layout.group(names[at], extra))
  }

  wrapped(@outer.map(level => level.name), groups)
}

fn Plan.path(self, name: Str) -> List<Str> { @outer.map(level => level.name) + [name] }

// The label of the group that the street and the city lie in.
fn Plan.holder(self, at: Size, name: Str) -> Text {
  (@path(name) + @groups[at].levels.map(level => level.name)).join(".")
}

test "fields go under the group that was confirmed for theirs" (
  a: Plan,
  b: Plan,
  asked: [Bool; 3],
) {
  sources: List<Str> = ["billing", "shipping", "home"]
  targets: List<Str> = each(["x", "y", "z"], ["shipping", "home", "billing"])
  var matcher = Matcher(a.fields(sources, "weight"), b.fields(targets, "colour"))
  for at, is_confirmed in asked {
    if is_confirmed {
      matcher.confirm(matcher.pair(a.path(sources[at]), b.path(targets[at])))
    }
  }

  found = leaves(matcher)
  for at, is_confirmed in asked {
    if not is_confirmed { continue }
    for line in moved(a.holder(at, sources[at]), b.holder(at, targets[at]), :clear) {
      expect found.has(line)
    }
  }
}

test "whatever the cutoffs, a field gets its convincing twin in the confirmed group, or no twin" (
  a: Plan,
  b: Plan,
  asked: [Bool; 3],
  cutoffs: Cutoffs,
) {
  sources: List<Str> = ["billing", "shipping", "home"]
  targets: List<Str> = each(["x", "y", "z"], ["shipping", "home", "billing"])
  var matcher = Matcher(a.fields(sources, "weight"), b.fields(targets, "colour"), cutoffs.options())
  confirmed = [0, 1, 2].filter(at => asked[at])
  for at in confirmed {
    matcher.confirm(matcher.pair(a.path(sources[at]), b.path(targets[at])))
  }

  proposal = matcher.propose()
  for at in confirmed {
    for name in ["street", "city"] {
      from = "{a.holder(at, sources[at])}.{name}"
      to = "{b.holder(at, targets[at])}.{name}"
      home = matcher.pair(from.split('.').list(), to.split('.').list())
      score = free_score(proposal, home)
      found = proposal.matches.first_where(each => each.pair.source == home.source)
      if score >= cutoffs.threshold {
        expect found?.pair == home and found?.score == score
      } else {
        expect found is not some(other) or matcher.target().fields[other.pair.target].name != name
      }
    }
  }
}

test "fields go under the group that's named like theirs" (a: Plan, b: Plan) {
  sources: List<Str> = ["billing", "shipping", "home"]
  targets: List<Str> = each(
    ["billing", "shipping", "home"],
    ["Bill To", "Delivery", "Homes"],
    ["billing_info", "shipping_info", "home_info"],
  )

  found = mapping(Matcher(a.fields(sources, "weight"), b.fields(targets, "colour")))
  for at in 0..3 {
    for field in ["street", "city"] {
      expect found.has("{a.holder(at, sources[at])}.{field} > {b.holder(at, targets[at])}.{field}")
    }

    // The group itself may go to any level of its namesake, but not to another group.
    from = a.path(sources[at]).join(".")
    for other in targets.filter(name => name != targets[at]) {
      expect not found.any(line => line.starts_with("{from} > {b.path(other).join(".")}"))
    }
  }
}
