// Plays a sender's files month after month, beside a plain model of the rules for a memory.

import colmatch { Field, Kind, Matcher, Memory, Obstacle, Options, Pair, Refusal }
import random { Rng }

// Each row is one name, in its spellings.
const spellings: List<List<Text>> = [
  ["Q1_1", "q1.1"],
  ["Q11", "q 11"],
  ["Rate %", "%ráte"],
  ["rate", "RATE"],
]

// Each row is one format.
const values: List<List<Text>> = [["ann@x.com", "bo@y.org"], ["4711", "8150"], ["Oslo", "Lima"]]

const options = Options { incompatible: [(:date, :text)], runners_up: 99 }

// What the model knows of a field. The numbers are rows of those two tables.
type Known { names: List<Int>, path: List<Text>, formats: List<Int>, kind: Kind }

// Adds the fields to `known` in the order of their ids.
fn draw(edit rng: Rng, edit known: List<Known>, group: Known? = none) -> List<Field> {
  var rows: List<Int> = [0, 1, 2, 3, rng.below(4)], fields = List<Field>()
  rng.shuffle(edit rows)
  for row in rows[..2 + rng.below(2)] {
    name = spellings[row][rng.below(2)]
    field = Known {
      names: (group?.names else []) + [row],
      path: (group?.path else []) + [name],
      formats: List.filled_by(rng.below(3), _ => rng.below(3)),
      kind: [Kind.text, :date, :unknown][rng.below(3)],
    }

    known.push(field)
    samples = field.formats.map(format => values[format][rng.below(2)]) + ["N/A"]
    is_group = group is none and rng.below(4) == 0
    children = if is_group { draw(edit rng, edit known, field) } else { [] }
    fields.push(Field { name, kind: field.kind, samples, children })
  }

  fields
}

type Decision { source: Known, target: Known, is_confirmation: Bool }
type Answer { pair: Pair, is_confirmation: Bool }

type Month {
  sources: List<Known> = [],
  targets: List<Known> = [],
  answers: List<Answer> = [],
  skipped: List<Int> = [],
  saved: List<Decision>,
}

fn fitting(field: Known, fields: [Known]) -> List<Int> {
  List.filled_by(fields.size, id => id).filter(id => fields[id].names == field.names)
}

fn differs(then: Known, now: Known) -> Bool {
  then.formats.size > 0
    and now.formats.size > 0
    and not Set.of(then.formats).has_any(Set.of(now.formats))
}

fn Month.pair(self, saved: Decision) -> Pair? {
  [source] = fitting(saved.source, @sources) else return none
  [target] = fitting(saved.target, @targets) else return none
  Pair { source, target }
}

fn Month.stopped(self, saved: Decision) -> Obstacle? {
  if fitting(saved.source, @sources) == [] or fitting(saved.target, @targets) == [] {
    return :missing
  }

  pair = @pair(saved) else return :repeated
  (source, target) = (@sources[pair.source], @targets[pair.target])
  if differs(saved.source, source) or differs(saved.target, target) { return :changed }
  clash = (source.kind, target.kind) is (:text, :date) | (:date, :text)
  if saved.is_confirmation and clash { :incompatible } else { none }
}

fn share_one_field(a: Pair, b: Pair) -> Bool { (a.source == b.source) != (a.target == b.target) }

fn Month.reason(self, saved: Decision) -> Obstacle? {
  if @stopped(saved) is some(reason) { return reason }
  has_rival = @saved.any(other => {
    other.is_confirmation
      and @stopped(other) is none
      and @pair(saved) is some(a)
      and @pair(other) is some(b)
      and share_one_field(a, b)
  })

  if saved.is_confirmation and has_rival { :contested } else { none }
}

fn Month.standing(self) -> List<Decision> {
  @saved.filter(saved => {
    pair = @pair(saved) else return true
    if saved.is_confirmation and @skipped.has(pair.source) { return false }
    not @answers.any(answer => {
      answer.pair == pair
        or saved.is_confirmation and answer.is_confirmation and share_one_field(answer.pair, pair)
    })
  })
}

fn Month.memory(self) -> List<Decision> {
  own = @answers.map(answer => Decision {
    source: @sources[answer.pair.source],
    target: @targets[answer.pair.target],
    is_confirmation: answer.is_confirmation,
  })

  @standing() + own.filter(decision => @pair(decision) is not none)
}

fn decide(edit matcher: Matcher, pair: Pair, is_confirmation: Bool) -> Refusal? {
  (if is_confirmation { matcher.confirm(pair) } else { matcher.reject(pair) }) catch e { return e }
  none
}

// A group's fields come straight after it, and have longer paths.
fn Month.skip(edit self, field: Size) {
  @skipped.push(field)
  for id in field + 1..@sources.size {
    if @sources[id].path.size <= @sources[field].path.size { break }
    @skipped.push(id)
  }
}

fn skip(edit matcher: Matcher, field: Size) -> Refusal? {
  matcher.skip(field) catch e { return e }
  none
}

fn expect_listed(matcher: Matcher, month: Month) {
  expected = month.saved.filter_map(saved => {
    (saved.source.path, saved.target.path, saved.is_confirmation, "{try month.reason(saved)}")
  })

  expect matcher.unrecalled()
      .map(left => (left.source, left.target, left.is_confirmation, "{left.reason}"))
    == expected.sorted()
}

// `plain` has had the same answers, and no memory.
fn expect_as_by_hand(matcher: Matcher, plain: Matcher, month: Month) {
  var by_hand = copy plain
  for saved in month.standing() {
    if month.reason(saved) is none and month.pair(saved) is some(pair) {
      expect not matcher.is_confirmed(pair) and not matcher.is_rejected(pair)
      expect decide(edit by_hand, pair, saved.is_confirmation) is none
    }
  }

  var expected = by_hand.propose()
  for edit found in expected.matches {
    if found.status is :confirmed and not plain.is_confirmed(found.pair) {
      found.status = :remembered
    }
  }

  expect matcher.propose() == expected
}

test "months of decisions agree with a plain model" (seed: u32) {
  var rng = random.new(seed), saved = List<Decision>(), text = Matcher([], []).memory()
  has_skips = each(false, true)
  for _ in 0..6 {
    var month = Month { saved }
    source = draw(edit rng, edit month.sources)
    target = draw(edit rng, edit month.targets)
    var matcher = Matcher(source, target, options, Memory(text))
    var plain = Matcher(source, target, options)
    expect_as_by_hand(matcher, plain, month)

    for _ in 0..rng.below(7) {
      if has_skips and rng.below(4) == 0 {
        field = rng.below(month.sources.size)
        refused = skip(edit plain, field)
        expect skip(edit matcher, field) == refused
        if refused is none { month.skip(field) }
      }

      pair = Pair { source: rng.below(month.sources.size), target: rng.below(month.targets.size) }
      is_confirmation = rng.below(3) > 0
      refusal = decide(edit plain, pair, is_confirmation)
      expect decide(edit matcher, pair, is_confirmation) == refusal
      if refusal is none { month.answers.push_unique(Answer { pair, is_confirmation }) }
      expect_as_by_hand(matcher, plain, month)
    }

    expect_listed(matcher, month)
    saved = month.memory()
    text = matcher.memory()
    expect values.all(row => row.all(sample => not text.contains(sample)))

    // With no fields, all that a memory holds is listed.
    expect_listed(Matcher([], [], options, Memory(text)), Month { saved })
  }
}
