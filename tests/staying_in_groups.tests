// Fields that a move mustn't take from their own group's counterpart.

import ./helpers { Trial, schema }

const deep_billing = `billing{details{name, address{street, city}}}, shipping{name, street, city}`

const deep_shipping =
  `billing{name, street, city}, shipping{recipient{name, address{street, city}}}`

const in_own_groups: List<Text> = [
  "billing.details.address.city > billing.city",
  "billing.details.address.street > billing.street",
  "billing.details.name > billing.name",
  "shipping.city > shipping.recipient.address.city",
  "shipping.name > shipping.recipient.name",
  "shipping.street > shipping.recipient.address.street",
]

fn pairs_in(trial: Trial) -> List<Text> {
  trial.outcomes().map(found => "{found.from} > {found.to}")
}

test "billing and shipping don't trade their fields once both are confirmed" {
  var trial = Trial(schema(deep_billing), schema(deep_shipping))
  for group in ["billing", "shipping"] { trial.confirm(group, group) }
  expect trial.leaves() == in_own_groups.map(pair => "{pair} (clear)")
}

test "nor before, and each group goes to its namesake" {
  found = pairs_in(Trial(schema(deep_billing), schema(deep_shipping)))
  for pair in in_own_groups + ["billing > billing", "shipping > shipping"] {
    expect found.has(pair)
  }
}

test "nor where only a group further out has room" {
  found = pairs_in(
    Trial(
      schema(`billing{zip, details{city}}, shipping{address{info{zip, city}}}`),
      schema(`billing{address{zip, city}}, shipping{zip, address{city}}`),
    )
  )

  expect found.has("billing.zip > billing.address.zip")
  expect found.has("billing.details.city > billing.address.city")
  expect found.has("shipping.address.info.zip > shipping.zip")
  expect found.has("shipping.address.info.city > shipping.address.city")
}
