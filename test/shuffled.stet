// Draws many pairs of nested schemas, shuffles their fields and exchanges them, and checks that no
// score and no clear match changes. Ties between moves are too rare for a generated test to meet.
// It also skips fields, and checks that one at the top level might as well not be there.

import colmatch { Field, Kind, Matcher, Options, Pair }
import parallel
import random { Rng }

data OrderMatters { seeds: List<Int> }

const group_names: List<Text> = [
  "order", "customer", "buyer", "billing", "shipping", "address", "details", "product", "item",
  "supplier",
]

const plain_names: List<Text> = [
  "id", "name", "code", "city", "email", "date", "customer_id", "order_id", "billing_city",
]

// These bring in signs, synonyms and names that spell out two groups.
const rarer_names: List<Text> = [
  "id #", "code %", "code $", "town", "client_id", "order_customer_id", "customer_address",
  "billing_address", "address_city", "buyer_id",
]

// These are each other's plurals, synonyms and abbreviations, or differ in their numbers.
const similar_names: List<Text> = [
  "customer %", "customer $", "customers %", "client $", "cust %", "cust $", "order cust %", "cust",
  "customer 1 %", "client 01 $", "cust 2 %", "order 1", "order 1 cust 2 $",
]

// These partly disagree, or have a group twice.
const party_names: List<Text> = [
  "billing", "billing_address", "shipping_address", "city", "billing_city", "shipping_city",
  "billing_billing_city", "Billing City",
]

const sample_sets: List<List<Text>> = [[], ["Oslo", "Lima"], ["ann@example.com"], ["1001"]]

// A field, with a tag that follows it through a shuffle.
type Drawn { field: Field, tag: Size, children: List<Drawn> }

// A rich drawing also has the rarer names, kinds, samples, options and decisions.
type Drawing { rng: Rng, is_rich: Bool, favored_names: List<Text>, tags: Size = 0 }

fn Drawing.is_rare(edit self) -> Bool { @is_rich and @rng.below(5) == 0 }

// allow(deep-input): `levels` counts down from four.
fn Drawing.fields(edit self, levels: Int) -> List<Drawn> {
  decreases levels

  var fields = List<Drawn>()
  for _ in 0..=@rng.below(5) {
    is_group = levels > 1 and @rng.below(5) < levels - 1
    var names = if @is_rare() { rarer_names } else if is_group { group_names } else { plain_names }
    if not @favored_names.is_empty() and @rng.below(3) > 0 { names = @favored_names }
    field = Field {
      name: names[@rng.below(names.size)],
      kind: if is_group { :record } else if @is_rare() { :date } else { :text },
      samples: if @is_rare() { sample_sets[@rng.below(sample_sets.size)] } else { [] },
    }

    children = if is_group { @fields(levels - 1) } else { [] }
    fields.push(Drawn { field, tag: @tags, children })
    @tags += 1
  }

  fields
}

fn shuffled(fields: [Drawn], edit rng: Rng) -> List<Drawn> {
  var mixed = fields.map(each => Drawn { ..each, children: shuffled(each.children, edit rng) })
  rng.shuffle(edit mixed)
  mixed
}

fn fields_of(fields: [Drawn]) -> List<Field> {
  fields.map(each => Field { ..each.field, children: fields_of(each.children) })
}

fn tags_of(fields: [Drawn]) -> List<Size> {
  fields.flat_map(each => List<Size>.filled(1, each.tag) + tags_of(each.children))
}

// The tags of two fields, the lower first, which is the same whichever schema is the source.
type Tags = (Size, Size)

data Answer { tags: Tags, is_right: Bool }

data Outcome { scores: Map<Tags, Int> = Map(), clear: Set<Tags> = Set() }

fn outcome(
  source: [Drawn],
  target: [Drawn],
  options: Options,
  answers: [Answer],
  skipped: [Size] = [],
) -> Outcome {
  sources = tags_of(source)
  targets = tags_of(target)
  var matcher = Matcher(fields_of(source), fields_of(target), options)
  for tag in skipped {
    matcher.skip(position(sources, (tag, tag))) catch _ { panic("nothing is confirmed yet") }
  }

  for answer in answers {
    pair = Pair { source: position(sources, answer.tags), target: position(targets, answer.tags) }
    if answer.is_right {
      matcher.confirm(pair) catch _ {}
    } else {
      matcher.reject(pair) catch _ {}
    }
  }

  proposal = matcher.propose()
  var seen = Outcome {}
  for found in proposal.matches {
    tags = in_order(sources[found.pair.source], targets[found.pair.target])
    seen.scores[tags] = found.score
    if found.status is :clear { seen.clear.add(tags) }
  }

  others = proposal.matches.flat_map(found => found.other_targets)
    + proposal.unmatched_sources.flat_map(left => left.nearest)
  for other in others {
    seen.scores[in_order(sources[other.pair.source], targets[other.pair.target])] = other.score
  }

  seen
}

fn in_order(a: Size, b: Size) -> Tags { (min(a, b), max(a, b)) }

fn position(tags: [Size], wanted: Tags) -> Size {
  tags.find_where(tag => tag == wanted.0 or tag == wanted.1) else panic("each schema has one")
}

fn is_steady(seed: Int) -> Bool {
  var drawing = Drawing {
    rng: random.new(seed),
    is_rich: seed % 2 == 1,
    favored_names: if seed >= 24_000 {
      party_names
    } else if seed >= 20_000 {
      similar_names
    } else {
      []
    },
  }

  a = drawing.fields(4)
  in_a = drawing.tags
  b = drawing.fields(4)

  var options = Options { runners_up: drawing.tags }
  if drawing.is_rare() { options.threshold = drawing.rng.below(800) }
  if drawing.is_rare() { options.margin = drawing.rng.below(300) }
  if drawing.is_rare() {
    options.incompatible = [(Kind.record, Kind.text), (:text, :date)]
  }

  var answers = List<Answer>()
  for _ in 0..8 {
    if not drawing.is_rare() { continue }
    tags: Tags = (drawing.rng.below(in_a), in_a + drawing.rng.below(drawing.tags - in_a))
    answers.push(Answer { tags, is_right: drawing.rng.below(2) == 0 })
  }

  mixed_a = shuffled(a, edit drawing.rng)
  mixed_b = shuffled(b, edit drawing.rng)
  if outcome(a, b, options, answers) != outcome(mixed_b, mixed_a, options, answers) { return false }
  if seed % 3 > 0 { return true }

  // One field at the top is skipped the first time and left out the second. A few others, at any
  // depth, are skipped both times.
  rest = tags_of(a[1..])
  skipped = rest.filter(_ => drawing.rng.below(8) == 0)
  remaining = answers.filter(answer => rest.has(answer.tags.0))
  outcome(a, b, options, answers, skipped + [a[0].tag])
    == outcome(shuffled(a[1..], edit drawing.rng), mixed_b, options, remaining, skipped)
}

fn main() {
  seeds = parallel.filter(List<Int>.filled_by(27_000, seed => seed), seed => not is_steady(seed))
  if not seeds.is_empty() {
    Console.print("{seeds.size} seeds failed, starting with {seeds.first_items(10)}")
    fail OrderMatters { seeds }
  }
}
