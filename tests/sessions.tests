// Plays generated wizard sessions, and checks each proposal against the spec's words.

import colmatch { Candidate, Field, Matcher, Options, Pair, Proposal, Reason, Score }
import ../core/sketches { FewKinds, Sketches, fields_of }
import ./helpers { in_reverse }
import ./trials { Trial }

// The numbers pick among the fields that exist. An answer may begin by skipping one.
type Answer { source: u8, target: u8, is_right: Bool, skip: u8? }
type Answers = List<Answer> where it.size <= 5

// These may pair a kind with itself, or repeat one another.
type Clashes = List<(FewKinds, FewKinds)> where it.size <= 4

type Record { confirmed: List<Pair> = [], rejected: List<Pair> = [], skipped: List<Size> = [] }

fn flattened(fields: [Field]) -> List<Field> {
  fields.flat_map(field => [field] + flattened(field.children))
}

fn overlaps(a: Pair, b: Pair) -> Bool { a.source == b.source or a.target == b.target }

// Returns the pairs that the user could still confirm, going only by the input and their answers.
fn undecided(source: [Field], target: [Field], record: Record, options: Options) -> List<Pair> {
  var pairs = List<Pair>()
  for source_id, a in flattened(source) {
    for target_id, b in flattened(target) {
      pair = Pair { source: source_id, target: target_id }
      clashes = options.incompatible
      if clashes.has((a.kind, b.kind)) or clashes.has((b.kind, a.kind)) { continue }
      if record.skipped.has(source_id) { continue }
      if record.rejected.has(pair) or record.confirmed.any(other => overlaps(pair, other)) {
        continue
      }

      pairs.push(pair)
    }
  }

  pairs
}

fn expect_ranking(candidates: [Candidate], pairs: [Pair]) {
  expect candidates.size == pairs.size
    and pairs.all(pair => candidates.any(each => each.pair == pair))
  expect candidates.map(each => -each.score).is_sorted()
  expect candidates.all(each => each.score == each.evidence.score())
}

fn expected_reason(nearest: [Candidate], options: Options) -> Reason {
  match nearest {
    [best, ..] if best.score < options.threshold => :unconvincing
    [best, next, ..] if best.score - next.score <= options.margin => :ambiguous
    [] => :unconvincing
    else => :outbid
  }
}

fn expect_sound(proposal: Proposal, record: Record, open: [Pair], options: Options) {
  expect record.confirmed.all(pair => proposal.matches.any(found => found.pair == pair))
  for found in proposal.matches {
    expect proposal.matches.count(other => overlaps(other.pair, found.pair)) == 1
    others = open.filter(pair => pair != found.pair)
    expect_ranking(found.other_targets, others.filter(pair => pair.source == found.pair.source))
    expect_ranking(found.other_sources, others.filter(pair => pair.target == found.pair.target))
    if record.confirmed.has(found.pair) {
      expect found.status == :confirmed and found.score == 1000
      continue
    }

    expect open.has(found.pair) and found.score >= options.threshold
    expect found.score == found.evidence.score()
    rivals = found.other_targets + found.other_sources
    expect (found.status is :clear)
      == rivals.all(rival => rival.score < found.score - options.margin)
  }

  for left in proposal.unmatched_sources {
    expect_ranking(left.nearest, open.filter(pair => pair.source == left.field))
    is_skipped = record.skipped.has(left.field)
    expect left.reason == if is_skipped { :skipped } else { expected_reason(left.nearest, options) }
  }

  for left in proposal.unmatched_targets {
    expect_ranking(left.nearest, open.filter(pair => pair.target == left.field))
    expect left.reason == expected_reason(left.nearest, options)
  }
}

fn expect_skip(edit matcher: Matcher, edit record: Record, source: [Field], id: Size) {
  fields = flattened(source)
  ids = List<Size>.filled_by(flattened([fields[id]]).size, at => id + at)
  if record.confirmed.any(pair => ids.has(pair.source)) {
    expect matcher.skip(id) fails :taken(_)
  } else {
    matcher.skip(id)
    record.skipped.append(ids)
  }

  for other in 0..fields.size {
    expect matcher.is_skipped(other) == record.skipped.has(other)
  }
}

test "every proposal of a session is sound" (
  a: Sketches,
  b: Sketches,
  answers: Answers,
  threshold: Score,
  margin: Score,
  clashes: Clashes,
) {
  source = fields_of(a)
  target = fields_of(b)
  options = each(
    Options { incompatible: [(:date, :boolean)], threshold, runners_up: 99 },
    Options {
      incompatible: clashes.map(((x, y)) => (x.kind(), y.kind())),
      threshold,
      margin,
      runners_up: 99,
    },
  )

  var matcher = Matcher(source, target, options), record = Record {}
  expect_sound(matcher.propose(), record, undecided(source, target, record, options), options)
  if a.is_empty() or b.is_empty() { return }

  has_skips = each(false, true)
  for answer in answers {
    if has_skips and answer.skip is some(pick) {
      expect_skip(edit matcher, edit record, source, pick % a.size)
    }

    pair = Pair { source: answer.source % a.size, target: answer.target % b.size }
    if not answer.is_right and record.confirmed.has(pair) {
      expect matcher.reject(pair) fails :was_confirmed
    } else if not answer.is_right {
      matcher.reject(pair)
      record.rejected.push(pair)
    } else if record.confirmed.has(pair) or undecided(source, target, record, options).has(pair) {
      matcher.confirm(pair)
      record.confirmed.push(pair)
    } else {
      expect matcher.confirm(pair) fails _
    }

    proposal = matcher.propose()
    expect_sound(proposal, record, undecided(source, target, record, options), options)
    expect proposal.matches.size + proposal.unmatched_sources.size == a.size
    expect proposal.matches.size + proposal.unmatched_targets.size == b.size
  }

  var replayed = Matcher(source, target, options)
  for pair in reverse record.rejected { replayed.reject(pair) }
  for pair in reverse record.confirmed { replayed.confirm(pair) }
  for id in reverse record.skipped { replayed.skip(id) }
  expect replayed.propose() == matcher.propose()
}

fn clear_matches(trial: Trial) -> List<(Text, Text, Int)> {
  trial.propose().matches
    .filter(found => found.status is :clear)
    .map(found => {
      (trial.a().label(found.pair.source), trial.b().label(found.pair.target), Int(found.score))
    })
    .sorted()
}

// A wizard won't ask about a clear match, so it must never be an accident of order.
test "clear matches don't depend on the order of fields or of schemas" (a: Sketches, b: Sketches) {
  source = fields_of(a)
  target = fields_of(b)
  expected = clear_matches(Trial.as_given(source, target))
  expect clear_matches(Trial.in_order(each(copy source, in_reverse(source)), target)) == expected
}

test "any names, kinds and samples can be matched" (source: List<Field>, target: List<Field>) {
  set_time_limit(120s)
  matcher = Matcher(source, target)
  described = matcher.source().fields.map(field => (field.name, field.kind, field.samples))
  expect described == flattened(source).map(field => (field.name, field.kind, field.samples))

  proposal = matcher.propose()
  expect proposal.matches.size + proposal.unmatched_targets.size == flattened(target).size
}
