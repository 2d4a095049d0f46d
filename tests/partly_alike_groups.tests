// Groups whose names partly disagree, and columns that have the word that sets one apart.

import colmatch { Field, Matcher, Memory, Options }
import ./drawing { Owner, Stem, Style, add_path }
import ./helpers { Cutoffs, free_score, leaves, schema }
import ./trials { Trial }

const billing = `billing_address{street, city}`
const shipping = `billing_street, billing_city, shipping_address{street, city}`

fn crossed(status: Str) -> List<Text> {
  ["city", "street"].map(name => "billing_address.{name} > shipping_address.{name} ({status})")
}

test "the billing address isn't imported as the shipping address unasked" {
  expect Trial(schema(billing), schema(shipping)).leaves() == crossed("ambiguous")
}

test "it's clear once I confirm the two groups" {
  var trial = Trial(schema(billing), schema(shipping))
  trial.confirm("billing_address", "shipping_address")
  expect trial.leaves() == crossed("clear")
}

test "or while that confirmation is remembered, until I reject it" {
  var first = Matcher(schema(billing), schema(shipping))
  groups = first.pair(["billing_address"], ["shipping_address"])
  first.confirm(groups)

  var next = Matcher(schema(billing), schema(shipping), memory: Memory(first.memory()))
  expect next.propose().matches.any(found => found.pair == groups and found.status is :remembered)
  expect leaves(next).sorted() == crossed("clear")
  next.reject(groups)
  expect leaves(next).sorted() == crossed("ambiguous")
}

test "or where the billing column is rejected, taken or unconvincing" {
  var rejected = Trial(schema(billing), schema(shipping))
  rejected.reject("billing_address.city", "billing_city")
  trial = each(
    rejected,
    Trial(schema("{billing}, billing_city"), schema(shipping)),
    Trial(schema(billing), schema(shipping), Options { threshold: 650 }),
  )

  expect trial.leaves().has(crossed("clear")[0])
}

test "or where the groups only differ by a synonym" {
  trial = Trial(schema(`delivery_address{street, city}`), schema("delivery_city, {shipping}"))
  expect trial.leaves().has("delivery_address.city > shipping_address.city (clear)")
}

// The rest draws whole families of such schemas.

// What the names of the two groups share.
table Shared | before: Str | after: Str {
  suffix     | ""          | "_contact"
  prefix     | "Contact "  | ""
  most       | "main_"     | "_contact_block"
}

// The levels that one schema has around its group, and inside it.
type Layout { is_in_order: Bool, has_level: Bool }

fn Layout.path(self, group: Str, name: Str) -> List<Text> {
  @beside(group) + if @has_level { [copy "details", copy name] } else { [copy name] }
}

fn Layout.beside(self, name: Str) -> List<Text> {
  if @is_in_order { ["order", name] } else { [name] }
}

// Each field of the owner's group may have a column, which is written in that style.
type Story { owner: Owner, shared_words: Shared, layouts: [Layout; 2], styles: [Style?; 3] }

test "no field goes clearly to another party while its own party's column is free" (
  story: Story,
  cutoffs: Cutoffs,
) {
  Story { owner, shared_words, layouts: [own, other], styles } = story
  group = "{shared_words.before}{owner.text}{shared_words.after}"
  stranger = "{shared_words.before}carrier{shared_words.after}"
  var a = List<Field>(), b = List<Field>()
  for stem in Stem.all {
    add_path(edit a, own.path(group, stem.text), [])
    add_path(edit b, other.path(stranger, stem.text), [])
    if styles[Int(stem)] is some(style) {
      add_path(edit b, other.beside(style.name(owner, stem).replace(".", " ")), [])
    }
  }

  options = each(Options { runners_up: 999 }, cutoffs.options())
  var trial = Trial(a, b, options)
  if own.is_in_order and other.is_in_order and each(false, true) { trial.confirm("order", "order") }

  (proposal, outcomes) = (trial.propose(), trial.outcomes())
  for stem in Stem.all {
    style = styles[Int(stem)] else continue
    from = own.path(group, stem.text).join(".")
    column = other.beside(style.name(owner, stem).replace(".", " ")).join(".")
    is_free = outcomes.all(found => found.to != column)
    if is_free and free_score(proposal, trial.pair(from, column)) >= options.threshold {
      expect not outcomes.any(found => found.from == from and found.status is :clear)
    }
  }
}
