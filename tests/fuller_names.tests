// A field's bare name, and one that spells out its group as well.

import colmatch { Field, Match, Matcher, Options, Score }
import ./drawing { Owner, Stem, Style, add_path }
import ./helpers { Cutoffs, column, free_score, leaves, mapping, record, schema, shown_score }
import ./trials { Trial, expect_clear }

const nested = `date, customer{id, name}`
const table_row = "id, date, customer_id, customer_name"

test "the customer's id isn't imported as the row's own" {
  pairs: List<(Text, Text)> = [
    ("date", "date"),
    ("customer.id", "customer_id"),
    ("customer.name", "customer_name"),
  ]
  expect_clear(nested, table_row, pairs)
  expect_clear("id, {nested}", table_row, pairs + [("id", "id")])
}

test "each foreign key goes to the name of its group" {
  expect_clear(
    `order{customer{id}, product{id}}`,
    `order{ID, ProductID, CustomerID}`,
    [("order.customer.id", "order.CustomerID"), ("order.product.id", "order.ProductID")],
    each([], ["order"]),
  )
}

test "nor is it if the column runs the group's singular or synonym into the name" {
  group = each("customers", "client", "clients")
  expect_clear("{group}\{id, status}", "ID, STATUS, CUSTOMERID, CUSTOMERSTATUS", [
    ("{group}.id", "CUSTOMERID"),
    ("{group}.status", "CUSTOMERSTATUS"),
  ])
}

test "a column that may run the group into either of two fields gets the same in any order" {
  fields = each("id, sid", "sid, id")
  found = leaves(Matcher(schema("customers\{{fields}}"), schema("id, sid, customersid")))
  expect found.sorted() == ["customers.id > customersid (clear)", "customers.sid > sid (clear)"]
}

test "a person's name isn't imported as the company's" {
  expect_clear("Name, Email, Company Name, Company Phone", `email, company{name, phone}`, [
    ("Email", "email"),
    ("Company Name", "company.name"),
    ("Company Phone", "company.phone"),
  ])
}

test "the bare name still wins under the group's own counterpart" {
  expect_clear(`customer{id, name}`, `customer{id, customer_id, name}`, [
    ("customer.id", "customer.id"),
    ("customer.name", "customer.name"),
  ])
}

test "the bare name is matched once the fuller one is rejected" {
  var matcher = Matcher(schema(nested), schema(table_row))
  matcher.reject(matcher.pair(["customer", "id"], ["customer_id"]))
  expect mapping(matcher).has("customer.id > id")
}

test "a name means the nearest group that it can" {
  expect mapping(Matcher(schema(`order{id, customer{id}}`), schema("id, order_id, customer_id")))
    == ["order.id > order_id", "order.customer.id > customer_id"]

  expect mapping(Matcher(schema(`order{id, item{id, quantity}}`), schema("order_id, id, quantity")))
    == ["order.id > order_id", "order.item.id > id", "order.item.quantity > quantity"]
}

test "a fuller name that another field is sure to take holds nothing back" {
  matcher = Matcher(schema(`customer_id, customer{id, age}`), schema("id, customer_id"))
  expect mapping(matcher) == ["customer_id > customer_id", "customer.id > id"]
  expect matcher.propose().matches.all(found => found.evidence.ceiling is none)
}

test "a name that only looks like the group's, or holds something else, isn't preferred" {
  other = each(
    column("county_code", ["NO"]),
    column("country_dial_code", ["NO"]),
    column("country_code", ["ann@example.com"]),
    column("country_code %", ["NO"]),
    column("country_code", ["NO"], :list),
  )

  code = column("code", ["NO"])
  expect mapping(Matcher([record("country", [code])], [other, code])).has("country.code > code")
}

test "a group takes its fields along to its fuller name" {
  expect_clear(
    `customer{address{street, city}}`,
    `address{street, city}, customer_address{street, city}`,
    [
      ("customer.address.street", "customer_address.street"),
      ("customer.address.city", "customer_address.city"),
    ],
  )
}

// The rest draws whole families of such schemas.

// None of these corresponds to an owner.
type Place = top | order | archive

// A field of the nested schema, which may have no owner.
type Nested { owner: Owner?, stem: Stem, place: Place, has_level: Bool }
type Nesteds = List<Nested> where it.size <= 5

// A column of the flat schema, whose name is bare if it has no owner.
type Flat { owner: Owner?, stem: Stem, place: Place, style: Style }
type Flats = List<Flat> where it.size <= 6

fn Nested.path(self) -> List<Text> {
  var path = List<Text>()
  if @place is not :top { path.push(@place.name) }
  if @owner is some(owner) { path.push(owner.text) }
  if @has_level and @owner is not none { path.push("details") }
  path + [@stem.text]
}

fn Flat.path(self) -> List<Text> {
  name = if @owner is some(owner) { @style.name(owner, @stem) } else { copy @stem.text }
  if @place is :top { [name] } else { [@place.name, name] }
}

// Whether a fuller name somewhere else counts against a bare one. It has to spell out the field's
// own group, and the bare name's place mustn't be one that the groups could correspond or move to.
fn Nested.counts_apart(self, plain: Flat) -> Bool {
  not @has_level and (@place is :top or plain.place is :top)
}

// Whether the order of the fields may have decided a match, which mustn't make another one clear.
fn may_hang_on_a_tie(found: Match) -> Bool {
  (found.other_targets + found.other_sources).any(rival => rival.score >= found.score)
}

test "no field gets its bare name while one that spells out its group is free" (
  drawn_fields: Nesteds,
  drawn_columns: Flats,
  first: (Owner, Nested, Flat),
  answers: List<(u8, u8, Bool)>,
  cutoffs: (Score, Score),
) {
  // One field is sure to have both names, at either end of the columns.
  (owner, own, spelled) = first
  fields = drawn_fields + [Nested { ..own, owner }]
  bare = Flat { ..spelled, owner: none, stem: own.stem }
  ends: List<Flat> = each([bare, Flat { ..bare, owner }], [Flat { ..bare, owner }, bare])
  flats = ends[..1] + drawn_columns + ends[1..]

  samples: List<Str> = if answers.size % 3 == 1 { ["1001", "1002"] } else { [] }
  var a = List<Field>(), b = List<Field>()
  for field in fields { add_path(edit a, field.path(), samples) }
  for flat in flats { add_path(edit b, flat.path(), samples) }

  options = each(Options {}, Options { threshold: cutoffs.0, margin: cutoffs.1 })
  var trial = Trial.in_order(a, b, options)
  pair_of = fields.map(field => flats.map(flat => trial.pair_at(field.path(), flat.path())))
  for (field, flat, is_right) in answers.first_items(2) {
    trial.answer(pair_of[field % fields.size][flat % flats.size], is_right)
  }

  matches = trial.propose().matches
  for row, field in fields {
    // The owner's name means the field that's directly in it, if there's one.
    if field.has_level and fields.has(Nested { ..field, has_level: false }) { continue }

    for x, plain in flats {
      for y, fuller in flats {
        are_rivals = plain.owner is none
          and field.owner is not none
          and fuller.owner == field.owner
          and plain.stem == field.stem
          and fuller.stem == field.stem
          and (plain.place == fuller.place or field.counts_apart(plain))
        if not are_rivals or trial.is_rejected(pair_of[row][y]) { continue }

        // Only a group's own name counts when it's run together with the field's.
        if fuller.style is :run_together and field.has_level { continue }

        wanted = pair_of[row][y].target
        is_free = not matches.any(found => found.pair.target == wanted)
        for found in matches.filter(found => found.status is not :confirmed) {
          expect not (found.pair == pair_of[row][x] and is_free)
          if found.pair != pair_of[row][y] { continue }

          // The owner is a group further out, and only decides for sure if the bare name isn't
          // free.
          if field.has_level and not trial.is_rejected(pair_of[row][x]) {
            plain_id = pair_of[row][x].target
            taker = matches.first_where(each => each.pair.target == plain_id)
            if taker is none { expect found.status == :ambiguous }
            if taker is not some(other) or may_hang_on_a_tie(other) { continue }
          }

          // Nothing scores less than 0, however wide the margin is.
          most = max(found.score - options.margin - 1, 0)
          for rival in found.other_targets + found.other_sources {
            expect rival.pair != pair_of[row][x] or rival.score <= most
          }
        }
      }
    }
  }
}

// The groups that a name may lie in, from the outermost on. "kin" stands for the owner's synonym.
table Spot          | levels: Str {
  top               | ""
  stranger          | "product"
  deep_stranger     | "archive row"
  outer             | "order"
  under_outer       | "order product"
  counterpart       | "kin"
  under_counterpart | "kin details"
  in_both           | "order kin"
}

fn Spot.path(self, owner: Owner, name: Str) -> List<Text> {
  @levels.replace("kin", owner.synonym).words().map(level => copy level) + [copy name]
}

fn Spot.has(self, level: Str) -> Bool { @levels.words().has(level) }

// An owner's field, which may lie in an order, and where the other schema has its two names.
type Apart { owner: Owner, stem: Stem, style: Style, is_in_order: Bool, bare: Spot, fuller: Spot }

test "a fuller name wins wherever it lies, unless the groups prefer the bare name's place" (
  drawn: Apart,
  cutoffs: Cutoffs,
) {
  Apart { owner, stem, style, is_in_order, bare, fuller } = drawn
  group: List<Text> = if is_in_order { ["order", owner.text] } else { [owner.text] }
  bare_path = bare.path(owner, stem.text)
  fuller_path = fuller.path(owner, style.name(owner, stem))
  var a = List<Field>(), b = List<Field>()
  add_path(edit a, group + [stem.text], [])
  for path in each([bare_path, fuller_path], [fuller_path, bare_path]) {
    add_path(edit b, path, [])
  }

  options = each(Options { runners_up: 999 }, cutoffs.options())
  var trial = Trial.in_order(a, b, options)

  // The owner corresponds to its synonym, unless it's confirmed as the product.
  is_confirmed = (bare is :stranger or fuller is :stranger) and each(false, true)
  if is_confirmed { trial.confirm_pair(trial.pair_at(group, ["product"])) }

  is_sheltered = if is_confirmed {
    bare is :stranger
  } else {
    bare.has("kin")
      or is_in_order and bare.has("order") and not fuller.has("order") and not fuller.has("kin")
  }

  proposal = trial.propose()
  bare_pair = trial.pair_at(group + [stem.text], bare_path)
  fuller_pair = trial.pair_at(group + [stem.text], fuller_path)
  score = shown_score(proposal, fuller_pair)
  if is_sheltered {
    expect shown_score(proposal, bare_pair) == free_score(proposal, bare_pair)
  } else {
    expect shown_score(proposal, bare_pair) <= max(score - options.margin - 1, 0)
    expect score == free_score(proposal, fuller_pair)
  }
}

// The fields of an owner, each with the way that its fuller name is written, if it has one.
type Spelled { owner: Owner, styles: [Style?; 3], is_in_row: Bool }

test "bare names that lose do no more for their group than unlike names would" (drawn: Spelled) {
  Spelled { owner, styles, is_in_row } = drawn
  row: List<Text> = if is_in_row { ["row"] } else { [] }
  scores = [true, false].map(has_bare_names => {
    var a = List<Field>(), b = List<Field>()
    for stem in Stem.all {
      add_path(edit a, [owner.text, stem.text], [])
      style = styles[Int(stem)]
      if style is some(written) { add_path(edit b, row + [written.name(owner, stem)], []) }
      name = if has_bare_names or style is none { copy stem.text } else { "{Int(stem)}" }
      add_path(edit b, ["product", name], [])
    }

    options = Options { runners_up: 999 }
    trial = Trial.in_order(a, b, options)
    shown_score(trial.propose(), trial.pair_at([owner.text], ["product"]))
  })

  expect scores[0] <= scores[1]
}

test "a fuller name wins whether or not its words are run together" (
  owner: Owner,
  stem: Stem,
  is_plural: Bool,
  are_synonyms: [Bool; 2],
  is_in_row: Bool,
) {
  [own, other] = are_synonyms.map(is_synonym => if is_synonym { owner.synonym } else { owner.text })
    else panic("there are two")
  group = if is_plural { "{own}s" } else { copy own }
  fuller = "{other} {stem.text}".replace(" ", each("_", ""))
  columns = "{stem.text}, {fuller}"
  expect_clear("{group}\{{stem.text}}", if is_in_row { "row\{{columns}}" } else { columns }, [
    ("{group}.{stem.text}", if is_in_row { "row.{fuller}" } else { fuller }),
  ])
}
