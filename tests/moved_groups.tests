// Groups that have moved, and have another name.

import colmatch { Field, Matcher, Options, Pair }
import ./helpers { Cutoffs, column, columns, free_score, leaves, mapping, record, schema, wrapped }
import ./trials { Trial, expect_clear }

const orders = `order{number, date, buyer{id, name, email}}`
const tables = `order{id, date}, customer{id, name, email}`

// The pairs of these fields of one group and those of another.
fn moved(from: Str, to: Str, fields: [Str]) -> List<(Text, Text)> {
  fields.map(field => ("{from}.{field}", "{to}.{field}"))
}

test "the buyer's id isn't imported as the order's" {
  (target, customer) =
    each((tables, "customer"), (`order{id, date, customer{id, name, email}}`, "order.customer"))

  pairs =
    moved("order", "order", ["date"]) + moved("order.buyer", customer, ["id", "name", "email"])
  expect_clear(orders, target, pairs, each([], ["order"]))
}

test "the buyer's id follows once its name and e-mail address are confirmed" {
  var matcher = Matcher(schema(orders), schema(tables))
  for field in ["name", "email"] {
    matcher.confirm(matcher.pair(["order", "buyer", field], ["customer", field]))
  }

  expect leaves(matcher).has("order.buyer.id > customer.id (clear)")
}

test "a line's total isn't imported as the invoice's" {
  expect_clear(
    `invoice{number, lines{description, quantity, price, total}}`,
    `invoice{number, description, total}, positions{description, quantity, price, total}`,
    moved("invoice", "invoice", ["number"])
      + moved("invoice.lines", "positions", ["description", "quantity", "price", "total"]),
  )
}

test "with less than twice as many fields elsewhere, a group is an extra level" {
  found = mapping(
    Matcher(
      schema(`shipping{address{street, city, country}}`),
      schema(`billing{street, city, country}, shipping{street, city}`),
    )
  )

  expect found.has("shipping.address.street > shipping.street")
  expect found.has("shipping.address.city > shipping.city")
}

test "a group that may have moved to either of two goes to one, and is ambiguous" {
  matcher = Matcher(schema(orders), schema(tables + `, supplier{id, name, email}`))
  expect leaves(matcher) == [
    "order.date > order.date (clear)",
    "order.buyer.id > customer.id (ambiguous)",
    "order.buyer.name > customer.name (ambiguous)",
    "order.buyer.email > customer.email (ambiguous)",
  ]
}

test "a group is an extra level again once its move is rejected" {
  var matcher = Matcher(schema(orders), schema(tables))
  matcher.reject(matcher.pair(["order", "buyer"], ["customer"]))
  expect mapping(matcher).has("order.buyer.id > order.id")
}

test "a moved group's subgroups and extra levels go with it" {
  expect_clear(
    `order{buyer{id, name, email, phone, address{zip}, extra{city}}}`,
    `order{id, address{zip}}, customer{id, name, email, phone, address{zip}, city}, city`,
    moved("order.buyer", "customer", ["id", "name", "email", "phone", "address.zip"])
      + [("order.buyer.extra.city", "customer.city")],
    each([], ["order"]),
  )
}

test "subgroups go with a group whose move is too close to call, and are ambiguous too" {
  matcher = Matcher(
    schema(`order{buyer{id, name, address{city}}}`),
    schema(`order{id}, customer{id, name, address{city, zip}}, supplier{id, name, address{city}}`),
  )

  expect leaves(matcher) == moved("order.buyer", "customer", ["id", "name", "address.city"])
    .map(((from, to)) => "{from} > {to} (ambiguous)")
}

test "a group can move to one that holds the group that it was in" {
  expect_clear(
    orders,
    `customer{id, name, email, order{id, date}}`,
    moved("order", "customer.order", ["date"])
      + moved("order.buyer", "customer", ["id", "name", "email"]),
  )
}

test "a move outweighs a foreign key, whether that's left behind or points back" {
  expect_clear(
    `order{buyer{id, name, email}}`,
    each(
      `order{id, buyer_id}, customer{id, name, email}`,
      `order{id}, customer{id, order_id, name, email}`,
    ),
    moved("order.buyer", "customer", ["id", "name", "email"]),
  )
}

test "a moved group's field still prefers a name that spells the group out" {
  expect_clear(`order{buyer{id, name}}`, `order{id}, row{id, buyer_id, name}`, [
    ("order.buyer.id", "row.buyer_id"),
    ("order.buyer.name", "row.name"),
  ])
}

test "two groups that are alike each get a place of their own" {
  found = mapping(
    Matcher(
      schema(`order{buyer{id, name}, seller{name, id}}`),
      schema(`order{id}, customer{name, id}, supplier{id, name}`),
    )
  )

  pairs = moved("order.buyer", "customer", ["id", "name"])
    + moved("order.seller", "supplier", ["id", "name"])
  expect pairs.all(((from, to)) => found.has("{from} > {to}"))
}

test "two groups can move to one that has room for both" {
  expect_clear(
    `order{buyer{name, email}, place{street, city}}`,
    `order{name, city}, customer{name, email, street, city}`,
    moved("order.buyer", "customer", ["name", "email"])
      + moved("order.place", "customer", ["street", "city"]),
  )
}

test "confirming one field settles which of two groups it has moved to" {
  var matcher = Matcher(schema(orders), schema(tables + `, supplier{id, name, email}`))
  matcher.confirm(matcher.pair(["order", "buyer", "name"], ["supplier", "name"]))
  expect leaves(matcher).has("order.buyer.id > supplier.id (clear)")
}

test "a sign settles which of two groups it has moved to" {
  matcher =
    Matcher(schema(`order{line{id, rate %}}`), schema(`order{id}, x{id, rate $}, y{id, rate %}`))
  expect mapping(matcher).has("order.line.id > y.id")
  expect leaves(matcher).has("order.line.rate % > y.rate % (clear)")
}

test "a move doesn't take the place of a group that fills it better" {
  contact: List<Str> = ["name", "email", "phone"]
  expect_clear(
    `customer{name, email, phone, referrer{name, email}}`,
    `customer{details{name, email, phone}}`,
    moved("customer", "customer.details", contact),
    each([], ["customer"]),
  )

  expect_clear(
    `order{shop{name, email}}, buyer{name, email, phone}`,
    `order{date}, person{name, email, phone}`,
    moved("buyer", "person", contact),
  )
}

test "a move doesn't take the fields that a confirmed group has in an extra level" {
  var matcher = Matcher(
    schema(`billing{address{details{street, city}}}, shipping{details{street, city}}`),
    schema(`x{street, city}, y{address{address{street, city}}}`),
  )

  matcher.confirm(matcher.pair(["shipping"], ["y"]))
  expect leaves(matcher).has("shipping.details.city > y.address.address.city (clear)")
}

test "a group can move from one confirmed group to another" {
  expect_clear(
    `order{buyer{id, name, email}}, shop{id, name}`,
    `order{id}, shop{id, name, customer{id, name, email}}`,
    moved("order.buyer", "shop.customer", ["id", "name", "email"])
      + moved("shop", "shop", ["id", "name"]),
    each([], ["order", "shop"]),
  )
}

test "a group that's been flattened into another still goes to its fuller names" {
  (target, row) = each(
    (`order{row{id, name, customer_id, customer_name}}`, "order.row"),
    (`order{id}, row{id, name, customer_id, customer_name}`, "row"),
  )

  expect_clear(`order{customer{id, name}}`, target, [
    ("order.customer.id", "{row}.customer_id"),
    ("order.customer.name", "{row}.customer_name"),
  ])
}

test "another field's claim on the other place doesn't make a close call clear" {
  matcher =
    Matcher(schema(`order{id, buyer{id, name}}`), schema(`order{date}, x{id, name}, y{id, name}`))
  expect leaves(matcher).has("order.buyer.id > x.id (ambiguous)")
}

test "a move isn't clear if only a tie between other groups left it room" {
  places = each(`x{id, name, url}, y{code, size, url}`, `y{code, size, url}, x{id, name, url}`)
  found = leaves(
    Matcher(
      schema(`order{buyer{id, name}}, shop{id, name, url, code, size}`),
      schema(`order{date}, ` + places),
    )
  )

  expect not found.has("order.buyer.id > x.id (clear)")
}

test "confirming a moved field doesn't end the move of the group beside its own" {
  var matcher = Matcher(
    schema(`order{buyer{id, name, email}, item{id, price}}`),
    schema(`order{id}, customer{id, name, email}, product{id, price, a, b, c, d, e, f, g, h}`),
  )

  matcher.confirm(matcher.pair(["order", "buyer", "id"], ["customer", "id"]))
  expect leaves(matcher).has("order.item.id > product.id (clear)")
}

test "a tie between two places makes no match clear, whichever comes first" {
  (address, buyer) = (`address{name, code, customer_id, city}`, `buyer{code, name, id, order_id}`)
  is_address_first = each(true, false)
  places = if is_address_first { "{address}, {buyer}" } else { "{buyer}, {address}" }
  found = leaves(
    Matcher(
      schema(`billing{product{code, customer_id, order_id}}`),
      schema("billing\{customer_id}, details\{{places}}"),
    )
  )

  place = if is_address_first { "details.address" } else { "details.buyer" }
  home = if is_address_first { place } else { "billing" }
  expect found.has("billing.product.code > {place}.code (ambiguous)")
  expect found.has("billing.product.customer_id > {home}.customer_id (ambiguous)")
}

test "a group stays together in the first of two places that each suit one field better" {
  x = record("x", [column("id"), column("name", [], :unknown)])
  y = record("y", [column("id", [], :unknown), column("name")])
  places = each([x, y], [y, x])
  matcher = Matcher(schema(`order{buyer{id, name}}`), schema(`order{id}`) + places)
  expect leaves(matcher) == moved("order.buyer", places[0].name, ["id", "name"])
    .map(((from, to)) => "{from} > {to} (ambiguous)")
}

test "a tie between two places leaves another group's match in a third one clear" {
  found = leaves(
    Matcher(
      schema(`order{buyer{id, name, email}}, item{id, name, a, b, c, d}`),
      schema(`order{date}, x{id, name, email}, y{id, name, email}, z{id, name, a}`),
    )
  )

  expect found.has("order.buyer.id > x.id (ambiguous)") and found.has("item.a > z.a (clear)")
}

test "a subgroup that's confirmed under the second of two tied places keeps its fields" {
  place = `{id, name, address{city}}`
  var matcher = Matcher(schema("order\{buyer{place}}"), schema("order\{id}, x{place}, y{place}"))
  matcher.confirm(matcher.pair(["order", "buyer", "address"], ["y", "address"]))
  expect leaves(matcher).has("order.buyer.address.city > y.address.city (clear)")
}

test "signs don't split a group between two places that each have one of them" {
  (x, y) = (`x{fee %, tax $}`, `y{fee $, tax %}`)
  (places, pairs) = each(
    ("{x}, {y}", [("fee %", "x.fee %"), ("tax %", "x.tax $")]),
    ("{y}, {x}", [("fee %", "y.fee $"), ("tax %", "y.tax %")]),
  )

  matcher = Matcher(schema(`order{line{fee %, tax %}}`), schema(`order{date}, ` + places))
  expect leaves(matcher) == pairs.map(((from, to)) => "order.line.{from} > {to} (ambiguous)")
}

test "a fuller name still wins in the first of two tied places" {
  place = `{id, buyer_id, name}`
  matcher = Matcher(schema(`order{buyer{id, name}}`), schema("order\{id}, x{place}, y{place}"))
  expect leaves(matcher)
    == ["order.buyer.id > x.buyer_id (ambiguous)", "order.buyer.name > x.name (ambiguous)"]
}

test "the group that loses a tie for a place stays together in its second choice" {
  found = leaves(
    Matcher(
      schema(`order{buyer{id, name, url}, seller{id, name, url}}`),
      schema(`order{id}, x{id, name, url}, y{id, name}`),
    )
  )

  pairs =
    moved("order.buyer", "x", ["id", "name", "url"]) + moved("order.seller", "y", ["id", "name"])
  expect found == pairs.map(((from, to)) => "{from} > {to} (ambiguous)")
}

// The rest draws whole families of such schemas.

table Word | text: Str | synonym: Str {
  id       | "id"      | "identifier"
  email    | "email"   | "mail"
  phone    | "phone"   | "tel"
  city     | "city"    | "town"
  note     | "note"    | "remark"
}

// How a group has one of the words, if it does.
type Form = absent | plain | synonym | sampled

type Extras = Int where 0 <= it <= 6

// A group's form of each word, how many other fields it has, and the order that they come in.
type Layout { forms: [Form; 5], extras: Extras, turn: u8 }

fn Layout.has(self, word: Word) -> Bool { @forms[Int(word)] is not :absent }

fn Layout.name(self, word: Word) -> Str {
  if @forms[Int(word)] is :synonym { word.synonym } else { word.text }
}

fn Layout.group(self, name: Str, extra: Str, more: [Field] = []) -> Field {
  own = Word.all.filter(word => @has(word)).map(word => {
    column(@name(word), if @forms[Int(word)] is :sampled { [word.text] } else { [] })
  })

  record(name, rotated(own + List.filled(@extras, column(extra)) + more, @turn))
}

fn rotated(fields: [Field], turn: u8) -> List<Field> {
  at = turn % max(fields.size, 1)
  fields[at..] + fields[..at]
}

// A group of the other schema that the buyer may have moved to.
type Place { layout: Layout, is_inside: Bool }

// An order whose buyer may have moved, and the other schema's order and places.
type Story { buyer: Layout, in_order: List<Word>, places: [Place; 2], has_level: Bool, turn: u8 }

const place_names: List<Text> = ["customer", "supplier"]

// The words that the other schema's order has as fields of its own.
fn Story.kept(self) -> Set<Word> { Set.of(@in_order.first_items(3)) }

fn Story.words(self) -> List<Word> { Word.all.filter(word => @buyer.has(word)) }

fn Story.levels(self) -> List<Str> {
  if @has_level { ["payload"] } else { [] }
}

fn Story.trial(self, is_confirmed: Bool, options: Options) -> Trial {
  a = [record("order", [column("date")] + wrapped(@levels(), [@buyer.group("buyer", "weight")]))]
  var inside = columns(["date"] + @kept().map(word => word.text)), outside = List<Field>()
  for at, place in @places {
    edit fields = if place.is_inside { inside } else { outside }
    fields.push(place.layout.group(place_names[at], "colour"))
  }

  b = rotated([record("order", rotated(inside, @turn))] + outside, @turn / 8)
  var trial = Trial.in_order(a, b, options)
  if is_confirmed { trial.confirm("order", "order") }
  trial
}

// How many of the buyer's fields each place has, or 0 if the buyer can't have moved there. A place
// that's inside the order may also be the one that has moved, unless the buyer is an extra level
// that has as many of the order's own fields.
fn Story.counts(self) -> List<Int> {
  words = @words()
  kept = @kept()
  List.filled_by(2, at => {
    count = words.count(word => @places[at].layout.has(word))
    other = @places[1 - at]
    elsewhere = words.count(word => kept.has(word) or other.is_inside and other.layout.has(word))
    has_come = @places[at].is_inside and count > words.count(word => kept.has(word))
    if count >= 2 and (count >= 2 * elsewhere or has_come) { count } else { 0 }
  })
}

test "a moved group stays together, and any other stays under the confirmed group" (story: Story) {
  is_confirmed = each(false, true)
  trial = story.trial(is_confirmed, Options {})
  Story { buyer, places, .. } = story
  words = story.words()
  counts = story.counts()

  var paths = Map<Word, List<Text>>(), clear = Set<Word>()
  for found in trial.propose().matches {
    name = trial.a().fields[found.pair.source].name
    word = words.first_where(each => buyer.name(each) == name) else continue
    paths[word] = trial.b().path(found.pair.target)
    if found.status is :clear { clear.add(word) }
  }

  most = max(counts[0], counts[1])
  if most == 0 {
    for word in words {
      is_plain = places.all(place => place.layout.forms[Int(word)] is :absent | :plain)
      if is_confirmed and story.kept().has(word) and is_plain {
        expect paths.get(word)?.first() == "order"
      }
    }

    return
  }

  expect [0, 1].any(at => {
    counts[at] == most and words.filter(word => places[at].layout.has(word)).all(word => {
      (paths.get(word) else []).has(place_names[at]) and (clear.has(word) or counts[1 - at] == most)
    })
  })

  if places[0] == places[1] {
    expect words.all(word => not (places[0].layout.has(word) and clear.has(word)))
  }
}

// The pair of the buyer's field for a word and that of a place, if both have one.
fn Story.pair(self, trial: Trial, word: Word, at: Size) -> Pair? {
  Place { layout, is_inside } = @places[at]
  if not @buyer.has(word) or not layout.has(word) { return none }
  from: List<Str> = ["order"] + @levels() + ["buyer", @buyer.name(word)]
  path: List<Str> = ["order", place_names[at], layout.name(word)]
  to = path[if is_inside { 0 } else { 1 }..]
  trial.pair(from.join("."), to.join("."))
}

test "whatever the cutoffs, a moved group's convincing pairs stay together" (
  drawn: Story,
  cutoffs: Cutoffs,
) {
  // With the forms in another order, the two places often tie although they differ.
  [first, second] = drawn.places
  [p, q, r, s, t] = first.layout.forms
  rival = Place { ..first, layout: Layout { ..first.layout, forms: [q, p, s, r, t] } }
  story = Story { ..drawn, places: [first, each(second, first, rival)] }

  counts = story.counts()
  most = max(counts[0], counts[1])
  if most == 0 { return }

  trial = story.trial(each(false, true), cutoffs.options())
  proposal = trial.propose()
  wanted = List.filled_by(2, at => {
    pairs = Word.all.filter_map(word => story.pair(trial, word, at))
    pairs.filter(pair => free_score(proposal, pair) >= cutoffs.threshold)
  })

  matched = proposal.matches.map(found => found.pair)
  expect [0, 1].any(at => counts[at] == most and wanted[at].all(pair => matched.has(pair)))
}
