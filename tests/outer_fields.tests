// A bare name, where a subgroup and a group around it each have the field.

import colmatch { Field, Matcher, Options }
import ./drawing { Owner, Stem, Style, add_path }
import ./helpers { Cutoffs, column, leaves, record, schema }
import ./trials { Trial, doubted_between, expect_clear }

const user = `user{id, name, address{id, street, city}}`
const user_row = "id, name, street, city"

// Expects a name of b to be ambiguous between two fields of a, whichever of them is proposed.
fn expect_either(a: Str, b: Str, name: Str, fields: [Text], options: Options = Options {}) {
  expect doubted_between(name, b, a, options).sorted() == fields.sorted()
}

test "the address's id isn't imported as the user's without asking" {
  options = Options { margin: each(50, 0, 1) }
  expect_either(user, user_row, "id", ["user.id", "user.address.id"], options)

  found = leaves(Matcher(schema(user), schema(user_row)))
  expect found.has("user.name > name (clear)")
  expect found.has("user.address.street > street (clear)")
  expect found.has("user.address.city > city (clear)")
}

test "rejecting either of the two leaves the other clear" {
  (rejected, left) = each(("user.id", "user.address.id"), ("user.address.id", "user.id"))
  var matcher = Matcher(schema(user), schema(user_row))
  matcher.reject(matcher.pair(rejected.split('.').list(), ["id"]))
  expect leaves(matcher).has("{left} > id (clear)")
}

test "nor is the manager's name imported as the employee's without asking" {
  field = each("name", "email")
  expect_either(`employee{name, email, manager{name, email}}`, "name, email", field, [
    "employee.{field}",
    "employee.manager.{field}",
  ])
}

test "the outer field may be at the top, or a synonym" {
  outer = each("phone", "tel")
  expect_either("{outer}, address\{tel, street, city}", `row{phone, street, city}`, "row.phone", [
    outer,
    "address.tel",
  ])
}

test "the outer field counts though only the inner one has the very same name" {
  (outer, inner) = each(("user_id", "id"), ("tel", "phone"))
  own = "user\{{outer}, address\{{inner}, street, city}}"
  expect_either(own, "{inner}, street, city", inner, ["user.{outer}", "user.address.{inner}"])
}

test "but not if the name has a word of the inner field's group" {
  own = `user{city, billing_address{city, street, zip}}`
  found = leaves(Matcher(schema(own), schema("billing_city, street, zip")))
  expect found.has("user.billing_address.city > billing_city (clear)")
}

test "a match that's barely convincing is asked about, and isn't lost" {
  fields: List<Text> = ["user.phone", "user.address.phone"]
  own = `user{phone, name, address{phone, street, city}}`
  expect_either(own, "phone_no, street, city", "phone_no", fields)
  expect_either(own, "phone, street, city", "phone", fields, Options { threshold: 650 })
}

test "the doubt raises the outer field, and leaves the matches their scores" {
  doubted = Matcher(schema(user), schema(user_row)).propose().matches
  outer = doubted[1].other_sources[0]
  expect doubted.map(found => Int(found.score)) == [568, 666, 666, 666]
  expect outer.score == 666 - 50 and outer.evidence.floor == outer.score
  expect outer.evidence.score() == outer.score
}

test "the inner field isn't clear where another rule holds the outer one far down" {
  matcher = Matcher(
    schema(`user{phone, address{phone, street, city}}`),
    schema("phone_no, user_phone_no, street, city"),
  )

  expect not leaves(matcher).has("user.address.phone > phone_no (clear)")
}

test "nor where that rule is for a fuller name that's too weak to be proposed" {
  matcher = Matcher(
    schema(`order{quantity, lines{quantity, sku, price}}`),
    schema("qty, order_qty, sku, price"),
  )

  // The inner field is lowered so far that it's left over, which is safer than a wrong match.
  nearest = matcher.propose().unmatched_targets[0].nearest[0]
  expect nearest.pair == matcher.pair(["order", "lines", "quantity"], ["qty"])
  expect nearest.evidence.ceiling == nearest.score
}

test "a name that spells out a group around both fields doesn't tell them apart" {
  expect_either(
    `user{details{id, address{id, street, city}}}`,
    "user_id, street, city",
    "user_id",
    [
      "user.details.id",
      "user.details.address.id",
    ],
  )
}

test "the inner field is clear under its group's counterpart" {
  pairs = ["id", "street", "city"].map(name => ("user.address.{name}", "address.{name}"))
  expect_clear(user, `address{id, street, city}`, pairs)
}

test "or under the group that was confirmed for it" {
  var matcher = Matcher(schema(user), schema(`row{id, street, city}`))
  matcher.confirm(matcher.pair(["user", "address"], ["row"]))
  expect leaves(matcher).has("user.address.id > row.id (clear)")
}

test "or where its group has moved to" {
  found = leaves(Matcher(schema(user), schema(`user{name}, place{id, street, city}`)))
  expect found.has("user.address.id > place.id (clear)")
}

test "the inner field is clear if the outer one has another match" {
  expect_clear(user, "user_id, id, street, city", [
    ("user.id", "user_id"),
    ("user.address.id", "id"),
    ("user.address.street", "street"),
    ("user.address.city", "city"),
  ])
}

test "a name that spells out the inner field's group is clear" {
  expect_clear(`id, customer{id, name}`, "customer_id, customer_name", [
    ("customer.id", "customer_id"),
    ("customer.name", "customer_name"),
  ])
}

test "an inner field that wins by its samples, its kind or its signs is clear" {
  ids: List<Str> = ["A-1001", "A-1002"]
  (outer, inner) = each(
    (column("id"), column("id", ids)),
    (column("id", ["ann@example.com"]), column("id", ids)),
    (column("id", [], :date), column("id", [], :integer)),
    (column("id"), column("id #")),
  )

  fields = [inner] + schema("street, city")
  matcher = Matcher([record("user", [outer, record("address", fields)])], fields)
  expect leaves(matcher).has("user.address.{inner.name} > {inner.name} (clear)")
}

test "a field that's in no group around the winner raises no doubt" {
  found = leaves(Matcher(schema(`user{id}, address{id, street, city}`), schema("id, street, city")))
  expect found.has("address.id > id (clear)")
}

// The rest draws whole families of such schemas. No group of one schema corresponds to one of the
// other, so the rules for groups prefer no field.

type Word = id | phone | street | city
type Level = user | address | manager
type Levels = List<Level> where it.size <= 3
type Sheet = top | row | archive

type Nested { levels: Levels, word: Word }
type Nesteds = List<Nested> where it.size <= 8

// A column's name may spell out a group, or have a word more than the field's.
type Flat { sheet: Sheet, group: Level?, word: Word, is_longer: Bool }
type Flats = List<Flat> where it.size <= 5

fn Nested.path(self) -> List<Text> { @levels.map(level => copy level.name) + [copy @word.name] }

fn Flat.path(self) -> List<Text> {
  prefix = if @group is some(group) { "{group}_" } else { "" }
  name = "{prefix}{@word}" + if @is_longer { "_text" } else { "" }
  if @sheet is :top { [name] } else { [@sheet.name, name] }
}

// Whether a field has another's name and lies further out around it, and a column's name spells out
// no group that only the other is in.
fn Nested.rivals(self, inner: Nested, flat: Flat) -> Bool {
  depth = @levels.size
  @word == inner.word
    and depth < inner.levels.size
    and inner.levels[..depth] == @levels
    and not inner.levels[depth..].any(level => level == flat.group)
}

test "no match is clear while an otherwise equal field further out is free" (
  drawn_fields: Nesteds,
  drawn_columns: Flats,
  first: (Nested, Level, Flat),
  answers: List<(u8, u8, Bool)>,
  cutoffs: Cutoffs,
) {
  // One field is sure to be there again in a subgroup, whose other fields have columns too.
  (outer, level, named) = first
  words = Word.all.filter(word => Int(word) >= Int(outer.word))
  levels = outer.levels.first_items(2)
  fields = drawn_fields
    + [Nested { levels, word: outer.word }]
    + words.map(word => Nested { levels: levels + [level], word })
  flats = drawn_columns
    + [Flat { ..named, word: outer.word }]
    + words[1..].map(word => Flat { sheet: named.sheet, group: none, word, is_longer: false })

  var a = List<Field>(), b = List<Field>()
  for field in fields { add_path(edit a, field.path(), []) }
  for flat in flats { add_path(edit b, flat.path(), []) }

  options = each(Options {}, cutoffs.options())
  var trial = Trial.in_order(a, b, options)
  pair_of = fields.map(field => flats.map(flat => trial.pair_at(field.path(), flat.path())))
  for (field, flat, is_right) in answers.first_items(2) {
    trial.answer(pair_of[field % fields.size][flat % flats.size], is_right)
  }

  matches = trial.propose().matches
  matched = matches.map(found => found.pair.source)
  for row, inner in fields {
    for at, flat in flats {
      if not matches.any(found => found.pair == pair_of[row][at] and found.status is :clear) {
        continue
      }

      for other, field in fields {
        pair = pair_of[other][at]
        is_free = not trial.is_rejected(pair) and not matched.has(pair.source)
        expect not (is_free and field.rivals(inner, flat))
      }
    }
  }
}

type Neighbors = Int where 0 <= it <= 3

// An owner's field, the same one further down, and a column, each with its own way to write it.
// With a style, the owner's field has the owner's name in its own.
type Respelled {
  owner: Owner,
  stem: Stem,
  are_synonyms: [Bool; 3],
  style: Style?,
  sheet: Sheet,
  neighbors: Neighbors,
}

test "however the two fields are spelled, the inner one isn't clear" (
  drawn: Respelled,
  cutoffs: Cutoffs,
) {
  Respelled { owner, stem, are_synonyms, style, sheet, neighbors } = drawn
  names = are_synonyms.map(is_synonym => if is_synonym { stem.synonym } else { stem.text })
  outer = if style is some(written) { written.name(owner, stem) } else { copy names[0] }
  inner: List<Text> = [owner.text, "site", names[1]]
  place: List<Text> = if sheet is :top { [] } else { [sheet.name] }
  name = place + [copy names[2]]

  var a = List<Field>(), b = List<Field>()
  add_path(edit a, [owner.text, outer], [])
  add_path(edit a, inner, [])
  add_path(edit b, name, [])
  for neighbor in 0..neighbors {
    add_path(edit a, [owner.text, "site", "{neighbor}"], [])
    add_path(edit b, place + ["{neighbor}"], [])
  }

  options = each(Options {}, cutoffs.options())
  trial = Trial.in_order(a, b, options)
  matches = trial.propose().matches
  outer_id = trial.pair_at([owner.text, outer], name).source
  if matches.any(found => found.pair.source == outer_id) { return }

  inner_pair = trial.pair_at(inner, name)
  expect not matches.any(found => found.pair == inner_pair and found.status is :clear)
}
