// A name that spells out a group, where that group and a subgroup each have the field.

import colmatch { Field, Matcher, Options }
import ./drawing { Owner, Stem, Style, add_path }
import ./helpers { Cutoffs, column, free_score, leaves, mapping, record, schema, shown_score }
import ./trials { Trial, expect_clear }

const employee = `employee{name, email, manager{name, email}}`
const order = `order{id, date, lines{id, sku, qty}}`

test "the manager's name isn't imported as the employee's" {
  expect_clear(employee, "employee_name, employee_email", [
    ("employee.name", "employee_name"),
    ("employee.email", "employee_email"),
  ])
}

test "a line's id isn't imported as the order's" {
  expect_clear(order, "order_id, order_date, sku, qty", [
    ("order.id", "order_id"),
    ("order.date", "order_date"),
    ("order.lines.sku", "sku"),
    ("order.lines.qty", "qty"),
  ])
}

test "nor where the two systems number their orders differently" {
  lines = record("lines", [column("id", ["1", "2"]), column("sku")])
  var matcher = Matcher(
    [record("order", [column("id", ["A-1001", "A-1002"]), column("date"), lines])],
    [column("order_id", ["5001", "5002"]), column("order_date"), column("sku")],
  )

  expect not mapping(matcher).any(line => line.starts_with("order.lines.id"))
  matcher.reject(matcher.pair(["order", "id"], ["order_id"]))
  expect leaves(matcher).has("order.lines.id > order_id (clear)")
}

test "the inner field is still a runner-up" {
  matcher = Matcher(schema(employee), schema("employee_name, employee_email"))
  expect matcher.propose().matches[0].other_sources[0].pair
    == matcher.pair(["employee", "manager", "name"], ["employee_name"])
}

test "the inner field gets the name once the outer one is rejected for it" {
  var matcher = Matcher(schema(order), schema("order_id, order_date, sku, qty"))
  matcher.reject(matcher.pair(["order", "id"], ["order_id"]))
  expect leaves(matcher).has("order.lines.id > order_id (clear)")
}

test "a table of lines points at its order" {
  var trial = Trial.in_order(schema(order), schema(`line{order_id, sku, qty}`))
  if each(false, true) { trial.confirm("order.lines", "line") }
  expect trial.leaves() == [
    "order.id > line.order_id (clear)",
    "order.lines.qty > line.qty (clear)",
    "order.lines.sku > line.sku (clear)",
  ]
}

test "so does one that the lines have moved to" {
  expect_clear(order, `order{date}, positions{order_id, sku, qty}`, [
    ("order.id", "positions.order_id"),
    ("order.date", "order.date"),
    ("order.lines.sku", "positions.sku"),
    ("order.lines.qty", "positions.qty"),
  ])
}

test "the name is left unmatched if the outer field goes elsewhere, until it's confirmed" {
  var matcher = Matcher(schema(order), schema(`order{id, date}, line{order_id, sku, qty}`))
  if each(false, true) {
    matcher.confirm(matcher.pair(["order", "id"], ["order", "id"]))
  }

  expect mapping(matcher) == [
    "order > order",
    "order.id > order.id",
    "order.date > order.date",
    "order.lines > line",
    "order.lines.sku > line.sku",
    "order.lines.qty > line.qty",
  ]

  matcher.confirm(matcher.pair(["order", "lines", "id"], ["line", "order_id"]))
  expect leaves(matcher).has("order.lines.id > line.order_id (confirmed)")
}

test "each id goes to the name of its own group" {
  expect_clear(
    `order{id, customer{id, name}, lines{id, sku}}`,
    "order_id, customer_id, customer_name, line_id, sku",
    [
      ("order.id", "order_id"),
      ("order.customer.id", "customer_id"),
      ("order.customer.name", "customer_name"),
      ("order.lines.id", "line_id"),
      ("order.lines.sku", "sku"),
    ],
  )
}

test "a name that spells out the inner group too, or part of it, means the inner field" {
  (group, name) = each(("lines", "order_line_id"), ("line_items", "order_item_id"))
  expect_clear("order\{id, {group}\{id, sku}}", "{name}, sku", [
    ("order.{group}.id", name),
    ("order.{group}.sku", "sku"),
  ])
}

test "but not if that part is only the outer group's name" {
  expect_clear(`orders{id, order_lines{id, sku, qty}}`, "order_id, sku, qty", [
    ("orders.id", "order_id"),
    ("orders.order_lines.sku", "sku"),
    ("orders.order_lines.qty", "qty"),
  ])
}

test "the two fields may be synonyms, and the name may be longer or shorter than theirs" {
  (outer, inner, name) = each(
    ("phone", "tel", "employee_phone"),
    ("work_phone", "work_phone", "employee_phone"),
    ("phone", "phone", "employee_work_phone"),
    ("employee_id", "id", "employee_id"),
    ("employee_id", "employee_id", "employee_employee_id"),
  )

  own = schema("employee\{{outer}, manager\{{inner}, a, b}}")
  expect not mapping(Matcher(own, schema("{name}, a, b"))).has("employee.manager.{inner} > {name}")
}

test "a group's name that's part of the field's own spells nothing out" {
  (own, name) =
    each(("order_id", "order_id"), ("order_no", "order_number"), ("order_qty", "order_quantity"))

  found = mapping(
    Matcher(
      schema("order\{{own}, lines\{{own}, sku}}"),
      schema("order\{{name}}, line\{{name}, sku}"),
    )
  )

  expect found.has("order.lines.{own} > line.{name}")
}

test "an outer field whose kind or signs suit the name less isn't otherwise equal" {
  outer =
    each(column("code %", ["NO"]), column("code", ["NO"], :list), column("code", ["NO"], :unknown))

  matcher = Matcher(
    [record("shop", [outer, record("site", [column("code", ["NO"]), column("city")])])],
    [column("shop_code", ["NO"]), column("city")],
    Options { incompatible: [(:unknown, :text)] },
  )

  expect mapping(matcher).has("shop.site.code > shop_code")
}

test "a group that the name means takes its fields along" {
  expect_clear(
    `employee{address{street, city}, manager{address{street, city}, a, b}}`,
    `employee_address{street, city}, a, b`,
    [
      ("employee.address.street", "employee_address.street"),
      ("employee.address.city", "employee_address.city"),
      ("employee.manager.a", "a"),
      ("employee.manager.b", "b"),
    ],
  )
}

// The rest draws whole families of such schemas.

// The groups that the name may lie in. "kin" stands for the owner's synonym.
table Spot       | levels: Str {
  top            | ""
  stranger       | "row"
  counterpart    | "kin"
  inner          | "contact"
  under_inner    | "contact row"
  inner_in_outer | "kin contact"
  beside_outer   | "shop row"
}

type Depth = Int where 1 <= it <= 3
type Neighbors = Int where 0 <= it <= 4

// What becomes of the owner's own field.
type Fate = free | has_namesake | confirmed_elsewhere | rejected | missing

type Content = nothing | numbers | other_numbers | codes | emails

fn Content.samples(self) -> List<Str> {
  match self {
    :nothing => []
    :numbers => ["1001", "1002"]
    :other_numbers => ["1", "2"]
    :codes => ["A-1001", "A-1002"]
    :emails => ["ann@example.com"]
  }
}

// An owner's field, the same one further down, and a name that spells out the owner. The inner
// field's neighbors lie beside the name too.
type Story {
  owner: Owner,
  stem: Stem,
  style: Style,
  depth: Depth,
  spot: Spot,
  neighbors: Neighbors,
  fate: Fate,
  is_in_shop: Bool,
  // The samples of the outer field, the inner one and the name.
  contents: [Content; 3],
}

test "a name that spells out a group means the field directly in it" (
  story: Story,
  cutoffs: Cutoffs,
) {
  Story { owner, stem, style, depth, spot, neighbors, fate, is_in_shop, contents } = story
  group: List<Text> = if is_in_shop { ["shop", owner.text] } else { [owner.text] }
  levels: List<Text> = ["contact", "home", "details"]
  subgroup = group + levels[..depth]
  place = spot.levels.replace("kin", owner.synonym).words().map(level => copy level)
  (outer, inner) = (group + [stem.text], subgroup + [stem.text])
  name = place + [style.name(owner, stem)]
  elsewhere: List<Text> = if fate is :has_namesake { outer } else { ["remark"] }

  [in_outer, in_inner, in_name] = each(contents, [contents[0]; 3])
  var a = List<Field>(), b = List<Field>()
  for path in each([outer, inner], [inner, outer]) {
    content = if path == inner { in_inner } else { in_outer }
    if path == inner or fate is not :missing { add_path(edit a, path, content.samples()) }
  }

  add_path(edit b, name, in_name.samples())
  add_path(edit b, elsewhere, [])
  for neighbor in 0..neighbors {
    add_path(edit a, subgroup + ["{neighbor}"], [])
    add_path(edit b, place + ["{neighbor}"], [])
  }

  options = each(Options { runners_up: 999 }, cutoffs.options())
  var trial = Trial.in_order(a, b, options)
  if fate is :confirmed_elsewhere { trial.confirm_pair(trial.pair_at(outer, elsewhere)) }

  if fate is :rejected { trial.reject_pair(trial.pair_at(outer, name)) }
  if not place.is_empty() and each(false, true) {
    trial.confirm_pair(trial.pair_at(subgroup, place))
  }

  proposal = trial.propose()
  inner_pair = trial.pair_at(inner, name)
  score = shown_score(proposal, inner_pair)
  if fate is :rejected | :missing {
    expect score == free_score(proposal, inner_pair)
    return
  }

  // Nothing scores less than 0, which a threshold of 0 finds convincing.
  expect options.threshold == 0 or proposal.matches.all(found => found.pair != inner_pair)
  outer_pair = trial.pair_at(outer, name)
  found = proposal.matches.first_where(each => each.pair == outer_pair)
  if found is some(matched) { expect score <= max(matched.score - options.margin - 1, 0) }
  if fate is :free {
    expect shown_score(proposal, outer_pair) == free_score(proposal, outer_pair)
    if options.threshold == 400 and in_outer == in_name { expect found is not none }
  }

  trial.confirm_pair(inner_pair)
}
