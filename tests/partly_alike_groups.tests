// Groups whose names partly disagree, and columns that have the word that sets one apart.

import colmatch { Options }
import ./helpers { Trial, schema }

const billing = `billing_address{street, city}`
const shipping = `billing_street, billing_city, shipping_address{street, city}`

fn crossed(status: Str) -> List<Text> {
  ["city", "street"].map(name => "billing_address.{name} > shipping_address.{name} ({status})")
}

test "the billing address isn't imported as the shipping address unasked" {
  expect Trial(schema(billing), schema(shipping)).leaves() == crossed("ambiguous")
}

test "it's clear once I confirm the two groups" {
  var trial = Trial(schema(billing), schema(shipping))
  trial.confirm("billing_address", "shipping_address")
  expect trial.leaves() == crossed("clear")
}

test "or where the billing column is rejected, taken or unconvincing" {
  var rejected = Trial(schema(billing), schema(shipping))
  rejected.reject("billing_address.city", "billing_city")
  trial = each(
    rejected,
    Trial(schema("{billing}, billing_city"), schema(shipping)),
    Trial(schema(billing), schema(shipping), Options { threshold: 650 }),
  )

  expect trial.leaves().has(crossed("clear")[0])
}

test "or where the groups only differ by a synonym" {
  trial = Trial(schema(`delivery_address{street, city}`), schema("delivery_city, {shipping}"))
  expect trial.leaves().has("delivery_address.city > shipping_address.city (clear)")
}
