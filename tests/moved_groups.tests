// Groups that have moved, and have another name.

import colmatch { Field, Matcher }
import ./helpers { column, columns, expect_clear, leaves, mapping, record, schema, turned, wrapped }

const orders = `order{number, date, buyer{id, name, email}}`
const tables = `order{id, date}, customer{id, name, email}`

// The pairs of these fields of one group and those of another.
fn moved(from: Str, to: Str, fields: [Str]) -> List<(Text, Text)> {
  fields.map(field => ("{from}.{field}", "{to}.{field}"))
}

test "the buyer's id isn't imported as the order's" {
  (target, customer) =
    each((tables, "customer"), (`order{id, date, customer{id, name, email}}`, "order.customer"))

  pairs =
    moved("order", "order", ["date"]) + moved("order.buyer", customer, ["id", "name", "email"])
  expect_clear(orders, target, pairs, each([], ["order"]))
}

test "the buyer's id follows once its name and e-mail address are confirmed" {
  var matcher = Matcher(schema(orders), schema(tables))
  for field in ["name", "email"] {
    matcher.confirm(matcher.pair(["order", "buyer", field], ["customer", field]))
  }

  expect leaves(matcher).has("order.buyer.id > customer.id (clear)")
}

test "a line's total isn't imported as the invoice's" {
  expect_clear(
    `invoice{number, lines{description, quantity, price, total}}`,
    `invoice{number, description, total}, positions{description, quantity, price, total}`,
    moved("invoice", "invoice", ["number"])
      + moved("invoice.lines", "positions", ["description", "quantity", "price", "total"]),
  )
}

test "with less than twice as many fields elsewhere, a group is an extra level" {
  found = mapping(
    Matcher(
      schema(`shipping{address{street, city, country}}`),
      schema(`billing{street, city, country}, shipping{street, city}`),
    )
  )

  expect found.has("shipping.address.street > shipping.street")
  expect found.has("shipping.address.city > shipping.city")
}

test "a group that may have moved to either of two goes to one, and is ambiguous" {
  matcher = Matcher(schema(orders), schema(tables + `, supplier{id, name, email}`))
  expect leaves(matcher) == [
    "order.date > order.date (clear)",
    "order.buyer.id > customer.id (ambiguous)",
    "order.buyer.name > customer.name (ambiguous)",
    "order.buyer.email > customer.email (ambiguous)",
  ]
}

test "a group is an extra level again once its move is rejected" {
  var matcher = Matcher(schema(orders), schema(tables))
  matcher.reject(matcher.pair(["order", "buyer"], ["customer"]))
  expect mapping(matcher).has("order.buyer.id > order.id")
}

// The rest draws whole families of such schemas.

table Word | text: Str | synonym: Str {
  id       | "id"      | "identifier"
  email    | "email"   | "mail"
  phone    | "phone"   | "tel"
  city     | "city"    | "town"
  note     | "note"    | "remark"
}

// How a group has one of the words, if it does.
type Form = absent | plain | synonym | sampled

type Extras = Int where 0 <= it <= 6

// A group's form of each word, how many other fields it has, and the order that they come in.
type Layout { forms: [Form; 5], extras: Extras, turn: u8 }

fn Layout.has(self, word: Word) -> Bool { @forms[Int(word)] is not :absent }

fn Layout.name(self, word: Word) -> Str {
  if @forms[Int(word)] is :synonym { word.synonym } else { word.text }
}

fn Layout.group(self, name: Str, extra: Str, more: [Field] = []) -> Field {
  own = Word.all.filter(word => @has(word)).map(word => {
    column(@name(word), if @forms[Int(word)] is :sampled { [word.text] } else { [] })
  })

  record(name, rotated(own + List.filled(@extras, column(extra)) + more, @turn))
}

fn rotated(fields: [Field], turn: u8) -> List<Field> {
  at = turn % max(fields.size, 1)
  fields[at..] + fields[..at]
}

// A group of the other schema that the buyer may have moved to.
type Place { layout: Layout, is_inside: Bool }

test "a moved group stays together, and any other stays under the confirmed group" (
  buyer: Layout,
  in_order: List<Word>,
  places: [Place; 2],
  has_level: Bool,
  turn: u8,
) {
  names: List<Str> = ["customer", "supplier"]
  levels: List<Str> = if has_level { ["payload"] } else { [] }
  kept = Set.of(in_order.first_items(3))
  a = [record("order", [column("date")] + wrapped(levels, [buyer.group("buyer", "weight")]))]
  var inside = columns(["date"] + kept.map(word => word.text)), outside = List<Field>()
  for at, place in places {
    edit fields = if place.is_inside { inside } else { outside }
    fields.push(place.layout.group(names[at], "colour"))
  }

  b = rotated([record("order", rotated(inside, turn))] + outside, turn / 8)
  is_mirrored = each(false, true)
  is_confirmed = each(false, true)
  var matcher = if is_mirrored { Matcher(b, a) } else { Matcher(a, b) }
  if is_confirmed { matcher.confirm(matcher.pair(["order"], ["order"])) }

  // The ticket's rule. A place that's inside the order may also be the one that has moved.
  words = Word.all.filter(word => buyer.has(word))
  counts = List.filled_by(2, at => {
    count = words.count(word => places[at].layout.has(word))
    other = places[1 - at]
    elsewhere = words.count(word => kept.has(word) or other.is_inside and other.layout.has(word))
    if count >= 2 and (count >= 2 * elsewhere or places[at].is_inside) { count } else { 0 }
  })

  own = if is_mirrored { matcher.target() } else { matcher.source() }
  other = if is_mirrored { matcher.source() } else { matcher.target() }
  var paths = Map<Word, List<Text>>(), clear = Set<Word>()
  for found in matcher.propose().matches {
    pair = turned(found.pair, is_mirrored)
    word = words.first_where(each => buyer.name(each) == own.fields[pair.source].name) else continue
    paths[word] = other.path(pair.target)
    if found.status is :clear { clear.add(word) }
  }

  most = max(counts[0], counts[1])
  if most == 0 {
    for word in words {
      is_plain = places.all(place => place.layout.forms[Int(word)] is :absent | :plain)
      if is_confirmed and kept.has(word) and is_plain { expect paths.get(word)?.first() == "order" }
    }

    return
  }

  expect [0, 1].any(at => {
    counts[at] == most and words.filter(word => places[at].layout.has(word)).all(word => {
      (paths.get(word) else []).has(names[at]) and (clear.has(word) or counts[1 - at] == most)
    })
  })

  if places[0] == places[1] {
    expect words.all(word => not (places[0].layout.has(word) and clear.has(word)))
  }
}
