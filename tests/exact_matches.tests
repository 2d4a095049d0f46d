// Fields that have the same whole path, and samples that point elsewhere.

import colmatch { Field, Matcher, Memory, Options, Pair, Score }
import random { Rng }
import ./drawing { add_path }
import ./helpers { Cutoffs, column, leaves, schema, shown_score }
import ./trials { Trial }

const currencies = "from_currency[EUR; EUR; GBP], to_currency[USD; NOK; USD]"
const exchanged = "from_currency[USD], to_currency[EUR]"

test "one shared currency doesn't swap two columns unasked" {
  expect Trial(schema(currencies), schema(exchanged)).leaves()
    == ["from_currency > to_currency (ambiguous)", "to_currency > from_currency (ambiguous)"]
}

test "nor does one shared town" {
  trial =
    Trial(schema("origin[Oslo], destination[Lund]"), schema("origin[Lund], destination[Oslo]"))
  expect trial.leaves() == ["destination > origin (ambiguous)", "origin > destination (ambiguous)"]
}

test "they're swapped, and clear, once I reject both exact matches" {
  var trial = Trial(schema(currencies), schema(exchanged))
  for name in ["from_currency", "to_currency"] { trial.reject(name, name) }
  expect trial.leaves()
    == ["from_currency > to_currency (clear)", "to_currency > from_currency (clear)"]
}

test "or once those rejections are recalled" {
  var first = Matcher(schema(currencies), schema(exchanged))
  for name in ["from_currency", "to_currency"] { first.reject(first.pair([name], [name])) }
  expect leaves(Matcher(schema(currencies), schema(exchanged), memory: Memory(first.memory())))
    == ["from_currency > to_currency (clear)", "to_currency > from_currency (clear)"]
}

test "skipping one of the two leaves the other asked about, and its exact match outbid" {
  var matcher = Matcher(schema(currencies), schema(exchanged))
  matcher.skip(matcher.source().find(["to_currency"]))
  expect leaves(matcher) == ["from_currency > to_currency (ambiguous)"]

  proposal = matcher.propose()
  exact = matcher.pair(["from_currency"], ["from_currency"])
  expect proposal.matches[0].other_targets.map(other => other.pair) == [exact]
  [left] = proposal.unmatched_targets else panic("one target is left")
  expect left.field == exact.target and left.reason == :outbid
}

test "an exact match of another kind is asked about, unless the kinds are incompatible" {
  source = schema("code[A-17]")
  target = [column("code", ["10001"], :integer), column("sku", ["A-17"])]
  expect leaves(Matcher(source, target)) == ["code > sku (ambiguous)"]

  matcher = Matcher(source, target, Options { incompatible: [(:text, :integer)] })
  expect leaves(matcher) == ["code > sku (clear)"]
  proposal = matcher.propose()
  expect proposal.matches.all(found => (found.other_targets + found.other_sources).is_empty())
  [left] = proposal.unmatched_targets else panic("one target is left")
  expect left.field == 0 and left.reason == :unconvincing and left.nearest.is_empty()
}

test "samples still settle a field that has no exact match" {
  trial =
    Trial(schema("contact[ann@example.com]"), schema("name[Eva Berg], email[eva@example.net]"))
  expect trial.leaves() == ["contact > email (clear)"]
}

test "a phone number's hyphens don't send it to another party unasked" {
  trial = Trial(
    schema(`customer{name, phone[555-123-4567]}`),
    schema(`customer{name, phone[5559876543]}, supplier{phone[555-444-8888]}`),
  )

  expect trial.leaves()
    == ["customer.name > customer.name (clear)", "customer.phone > supplier.phone (ambiguous)"]
}

test "nor do those of a zip, whether it's nested or flattened" {
  (target, mark) = each(
    (`billing{zip[94105]}, shipping{zip[60601-1234]}`, "."),
    ("billing_zip[94105], shipping_zip[60601-1234]", "_"),
  )

  trial = Trial(schema(`billing{zip[12345-6789]}, shipping{zip[10001]}`), schema(target))
  expect trial.leaves() == [
    "billing.zip > shipping{mark}zip (ambiguous)",
    "shipping.zip > billing{mark}zip (ambiguous)",
  ]
}

test "the exact match is the runner-up, and the winner keeps its score whatever the margin" {
  margin: Score = each(0, 1, 50)
  found = Matcher(schema(currencies), schema(exchanged), Options { margin }).propose().matches[0]
  exact = found.other_targets[0]
  expect found.pair == Pair { source: 0, target: 1 } and found.status == :ambiguous
  expect found.score == 903 and exact.score == 903 - margin
  expect exact.evidence.floor == exact.score and exact.evidence.score() == exact.score
}

test "a confirmed group still beats an exact match clearly, and samples still choose inside it" {
  var trial =
    Trial(schema(`a{id[A-17]}`), schema(`a{id[A-17]}, b{x{id[A-17]}, y{id[ann@example.com]}}`))

  trial.confirm("a", "b")
  expect trial.leaves() == ["a.id > b.x.id (clear)"]
}

test "samples still choose between two exact matches" {
  trial = Trial(schema("code[A-17]"), schema("Code[A-17], CODE[10001]"))
  expect trial.leaves() == ["code > Code (clear)"]
}

test "but not if only one has the same comparison" {
  trial = Trial(schema("Age < 18[120], Age > 18[450]"), schema("age<18[450], age>18[120]"))
  expect trial.leaves() == ["Age < 18 > age>18 (ambiguous)", "Age > 18 > age<18 (ambiguous)"]
}

test "a blank name, or one with other signs, is no exact match" {
  (own, other) = each(("", ""), ("rate %", "rate $"))
  trial = Trial(schema("{own}[A-17]"), schema("{other}[10001], code[A-17]"))
  expect trial.leaves() == ["{own} > code (clear)"]
}

// The rest draws whole families of such schemas.

const group_names: List<Text> = ["billing", "shipping", "address"]
const plain_names: List<Text> = ["zip", "phone", "origin"]
const values: List<Text> = ["EUR", "USD", "10001", "12345-6789", "555-123-4567", "ann@example.com"]

// The words of a field's whole path, the names that they're written as, and its sample.
type Drawn { words: List<Text>, path: List<Text>, sample: Text }

fn draw(edit rng: Rng) -> List<Drawn> {
  List.filled_by(2 + rng.below(5), _ => {
    words = List.filled_by(rng.below(3), _ => copy group_names[rng.below(3)])
      + [copy plain_names[rng.below(3)]]
    depth = rng.below(words.size)
    flat = words[depth..].join(["_", " ", "-", ""][rng.below(4)])
    name = if rng.below(2) == 0 { flat.upper_ascii() } else { flat }
    Drawn { path: words[..depth] + [name], words, sample: values[rng.below(values.size)] }
  })
}

fn fields_of(drawn: [Drawn], has_samples: Bool) -> List<Field> {
  var fields = List<Field>()
  for field in drawn {
    samples: List<Str> = if has_samples { [field.sample] } else { [] }
    add_path(edit fields, field.path, samples)
  }

  fields
}

test "no clear match beats an exact one only by samples" (seed: u32, cutoffs: Cutoffs) {
  var rng = random.new(seed)
  (a, b) = (draw(edit rng), draw(edit rng))
  options = each(Options { runners_up: 999 }, cutoffs.options())
  var sampled = Trial.as_given(fields_of(a, true), fields_of(b, true), options)
  var unsampled = Trial.as_given(fields_of(a, false), fields_of(b, false), options)
  for _ in 0..rng.below(3) {
    source = rng.below(sampled.a().fields.size)
    pair = Pair { source, target: rng.below(sampled.b().fields.size) }
    sampled.confirm_pair(pair) catch _ { continue }
    unsampled.confirm_pair(pair)
  }

  exact = a.flat_map(x => {
    b.filter(y => y.words == x.words).map(y => sampled.pair_at(x.path, y.path))
  })

  by_names = unsampled.propose()
  for found in sampled.propose().matches {
    if found.status is not :clear or exact.has(found.pair) { continue }
    for rival in found.other_targets + found.other_sources {
      is_beaten = shown_score(by_names, found.pair) > shown_score(by_names, rival.pair)
        and by_names.matches.all(other => other.pair != rival.pair)
      expect is_beaten or not exact.has(rival.pair)
    }
  }
}
