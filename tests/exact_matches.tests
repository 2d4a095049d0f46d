// Fields that have the same whole path, and samples that point elsewhere.

import ./helpers { Trial, schema }

const currencies = "from_currency[EUR; EUR; GBP], to_currency[USD; NOK; USD]"
const exchanged = "from_currency[USD], to_currency[EUR]"

test "one shared currency doesn't swap two columns unasked" {
  expect Trial(schema(currencies), schema(exchanged)).leaves()
    == ["from_currency > to_currency (ambiguous)", "to_currency > from_currency (ambiguous)"]
}

test "nor does one shared town" {
  trial =
    Trial(schema("origin[Oslo], destination[Lund]"), schema("origin[Lund], destination[Oslo]"))
  expect trial.leaves() == ["destination > origin (ambiguous)", "origin > destination (ambiguous)"]
}

test "they're swapped, and clear, once I reject both exact matches" {
  var trial = Trial(schema(currencies), schema(exchanged))
  for name in ["from_currency", "to_currency"] { trial.reject(name, name) }
  expect trial.leaves()
    == ["from_currency > to_currency (clear)", "to_currency > from_currency (clear)"]
}

test "samples still settle a field that has no exact match" {
  trial =
    Trial(schema("contact[ann@example.com]"), schema("name[Eva Berg], email[eva@example.net]"))
  expect trial.leaves() == ["contact > email (clear)"]
}

test "a phone number's hyphens don't send it to another party unasked" {
  trial = Trial(
    schema(`customer{name, phone[555-123-4567]}`),
    schema(`customer{name, phone[5559876543]}, supplier{phone[555-444-8888]}`),
  )

  expect trial.leaves()
    == ["customer.name > customer.name (clear)", "customer.phone > supplier.phone (ambiguous)"]
}

test "nor do those of a zip, whether it's nested or flattened" {
  (target, mark) = each(
    (`billing{zip[94105]}, shipping{zip[60601-1234]}`, "."),
    ("billing_zip[94105], shipping_zip[60601-1234]", "_"),
  )

  trial = Trial(schema(`billing{zip[12345-6789]}, shipping{zip[10001]}`), schema(target))
  expect trial.leaves() == [
    "billing.zip > shipping{mark}zip (ambiguous)",
    "shipping.zip > billing{mark}zip (ambiguous)",
  ]
}
