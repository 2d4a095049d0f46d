// Runs a test with either of two schemas as the source. The test is written for `a` as the source
// and `b` as the target, and a Trial turns pairs and proposals around where the two are exchanged.

import colmatch {
  Candidate, Field, Match, Matcher, Options, Pair, Proposal, Schema, Status, Unmatched,
}
import ./helpers { in_reverse, schema }

pub type Trial { matcher: Matcher, is_exchanged: Bool }

// The test is run with either schema as the source, and with the fields of each in either order.
pub fn Trial.new(a: [Field], b: [Field], options: Options = Options {}) -> Trial {
  Trial.in_order(each(copy a, in_reverse(a)), each(copy b, in_reverse(b)), options)
}

// The test is run with either schema as the source, and the fields keep their order and their ids.
pub fn Trial.in_order(a: [Field], b: [Field], options: Options = Options {}) -> Trial {
  if each(false, true) {
    Trial { matcher: Matcher(b, a, options), is_exchanged: true }
  } else {
    Trial.as_given(a, b, options)
  }
}

// Nothing is exchanged or reversed, which gives the others something to be compared with.
pub fn Trial.as_given(a: [Field], b: [Field], options: Options = Options {}) -> Trial {
  Trial { matcher: Matcher(a, b, options), is_exchanged: false }
}

pub fn Trial.a(self) -> read Schema {
  if @is_exchanged { @matcher.target() } else { @matcher.source() }
}

pub fn Trial.b(self) -> read Schema {
  if @is_exchanged { @matcher.source() } else { @matcher.target() }
}

// Turns the test's pair into the matcher's, or back.
fn Trial.turned(self, pair: Pair) -> Pair {
  if @is_exchanged { Pair { source: pair.target, target: pair.source } } else { pair }
}

// The pair of the fields with these labels, such as "billing.city".
pub fn Trial.pair(self, from: Str, to: Str) -> Pair {
  Pair { source: @a().find(from.split('.').list()), target: @b().find(to.split('.').list()) }
}

// The same by their paths, whose names may have dots.
pub fn Trial.pair_at(self, from: [Text], to: [Text]) -> Pair {
  Pair {
    source: @a().find(from.map(name => name[..])),
    target: @b().find(to.map(name => name[..])),
  }
}

pub fn Trial.confirm(edit self, from: Str, to: Str) { @confirm_pair(@pair(from, to)) }

pub fn Trial.reject(edit self, from: Str, to: Str) { @reject_pair(@pair(from, to)) }

pub fn Trial.confirm_pair(edit self, pair: Pair) { @matcher.confirm(@turned(pair)) }

pub fn Trial.reject_pair(edit self, pair: Pair) { @matcher.reject(@turned(pair)) }

// Confirms or rejects a drawn pair, unless that's refused.
pub fn Trial.answer(edit self, pair: Pair, is_right: Bool) {
  if is_right {
    @confirm_pair(pair) catch _ {}
  } else {
    @reject_pair(pair) catch _ {}
  }
}

pub fn Trial.is_rejected(self, pair: Pair) -> Bool { @matcher.is_rejected(@turned(pair)) }

// This is the matcher's own text, so it isn't turned around.
pub fn Trial.memory(self) -> Text { @matcher.memory() }

pub fn Trial.propose(self) -> Proposal {
  proposal = @matcher.propose()

  // Tests that sort the matches would hide it if those weren't in the order of their sources.
  expect proposal.matches.map(found => found.pair.source).is_sorted()
  if not @is_exchanged { return proposal }

  matches = proposal.matches.map(found => Match {
    ..found,
    pair: @turned(found.pair),
    other_targets: @all_turned(found.other_sources),
    other_sources: @all_turned(found.other_targets),
  })

  Proposal {
    matches: matches.sorted_by(found => found.pair.source),
    unmatched_sources: proposal.unmatched_targets.map(left => @left_turned(left)),
    unmatched_targets: proposal.unmatched_sources.map(left => @left_turned(left)),
  }
}

fn Trial.all_turned(self, candidates: [Candidate]) -> List<Candidate> {
  candidates.map(candidate => Candidate { ..candidate, pair: @turned(candidate.pair) })
}

fn Trial.left_turned(self, left: Unmatched) -> Unmatched {
  Unmatched { ..left, nearest: @all_turned(left.nearest) }
}

// A match by the labels of its fields. It's plain if either of them has no children.
pub data Outcome { from: Text, to: Text, status: Status, is_plain: Bool }

pub fn Trial.outcomes(self) -> List<Outcome> {
  @propose().matches.map(found => {
    Pair { source, target } = found.pair
    Outcome {
      from: @a().label(source),
      to: @b().label(target),
      status: found.status,
      is_plain: @a().fields[source].children.is_empty() or @b().fields[target].children.is_empty(),
    }
  })
}

// Returns all the matches, as "from > to".
pub fn Trial.mapping(self) -> List<Text> { @outcomes().map(found => "{found.from} > {found.to}") }

// Returns the plain matches, sorted, as "from > to (status)".
pub fn Trial.leaves(self) -> List<Text> {
  plain = @outcomes().filter(found => found.is_plain)
  plain.map(found => "{found.from} > {found.to} ({found.status})").sorted()
}

// Expects just these plain matches, all clear, after confirming these top-level groups as their
// namesakes.
pub fn expect_clear(a: Str, b: Str, pairs: [(Text, Text)], confirmed: [Str] = []) {
  var trial = Trial.in_order(schema(a), schema(b))
  for group in confirmed { trial.confirm(group, group) }
  expect trial.leaves() == pairs.map(((x, y)) => "{x} > {y} (clear)").sorted()
}

// Expects a field of `a` to have an ambiguous match. Returns the labels of the field that it's
// proposed for, and of its first runner-up.
pub fn doubted_between(field: Str, a: Str, b: Str, options: Options = Options {}) -> List<Text> {
  trial = Trial.in_order(schema(a), schema(b), options)
  found = trial.propose().matches.first_where(each => trial.a().label(each.pair.source) == field)
    else panic("the field is matched")

  expect found.status == :ambiguous
  [found.pair, found.other_targets[0].pair].map(pair => trial.b().label(pair.target))
}
