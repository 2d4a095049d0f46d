// Turns settled scores into what the caller is shown.

import ./decisions { Decisions }
import ./evidence { Evidence }
import ./flooding { Clues, Flood }
import ./pairing { Pair, Pairing }
import ./rivals { End }
import ./schema { FieldId }
import ./scores { Score }
import ./selection

// Each list is in the order of its fields, and the matches in the order of their sources.
pub data Proposal {
  matches: List<Match>,
  unmatched_sources: List<Unmatched>,
  unmatched_targets: List<Unmatched>,
}

pub data Match {
  pair: Pair,
  status: Status,
  score: Score,
  evidence: Evidence,
  // The runners-up for the source field, and those for the target field, best first. A confirmed
  // match has none.
  other_targets: List<Candidate>,
  other_sources: List<Candidate>,
}

// A match is ambiguous if either field has another candidate that scores within the margin of it,
// or higher.
pub type Status = confirmed | clear | ambiguous

// A pair that wasn't chosen, and that the user could confirm.
pub data Candidate { pair: Pair, score: Score, evidence: Evidence }

// `nearest` has the field's best candidates, best first.
pub data Unmatched { field: FieldId, reason: Reason, nearest: List<Candidate> }

// `unconvincing` means that no candidate reached the threshold. Otherwise those that did went to
// other fields, and it's `ambiguous` if the best two are too close to call, or else `outbid`.
pub type Reason = unconvincing | outbid | ambiguous

pub data Cutoffs { threshold: Score, margin: Score, runners_up: Size }

// All that a proposal is made from.
pub data Findings { clues: read Clues, flood: Flood, decisions: read Decisions, cutoffs: Cutoffs }

pub fn Findings.proposal(self) -> Proposal {
  mapping = selection.select(@flood.scores, @decisions, @cutoffs.threshold)
  Proposal {
    matches: @matches(mapping),
    unmatched_sources: @unmatched(mapping.target_of, id => :source(id)),
    unmatched_targets: @unmatched(mapping.source_of, id => :target(id)),
  }
}

fn Findings.matches(self, mapping: Pairing) -> List<Match> {
  var matches = List<Match>()
  for source, partner in mapping.target_of {
    if partner is some(target) { matches.push(@match_of(Pair { source, target })) }
  }

  matches
}

fn Findings.match_of(self, pair: Pair) -> Match {
  other_targets = @ranked(:source(pair.source)).filter(other => other != pair)
  other_sources = @ranked(:target(pair.target)).filter(other => other != pair)
  Match {
    pair,
    status: @status(pair, other_targets, other_sources),
    score: @score(pair),
    evidence: @flood.evidence(@clues, pair),
    other_targets: @shortlist(other_targets),
    other_sources: @shortlist(other_sources),
  }
}

fn Findings.status(self, pair: Pair, other_targets: [Pair], other_sources: [Pair]) -> Status {
  if @decisions.confirmed.has(pair) { return :confirmed }
  is_close = @is_challenged(pair, other_targets) or @is_challenged(pair, other_sources)
  if is_close { :ambiguous } else { :clear }
}

fn Findings.unmatched(self, partners: [FieldId?], end: fn(FieldId) -> End) -> List<Unmatched> {
  var unmatched = List<Unmatched>()
  for field, partner in partners {
    if partner is not none { continue }
    ranked = @ranked(end(field))
    unmatched.push(Unmatched { field, reason: @reason(ranked), nearest: @shortlist(ranked) })
  }

  unmatched
}

fn Findings.reason(self, ranked: [Pair]) -> Reason {
  best = ranked.first() else return :unconvincing
  if @score(best) < @cutoffs.threshold { return :unconvincing }
  if @is_challenged(best, ranked[1..]) { :ambiguous } else { :outbid }
}

// This looks at all the others, so that the number of runners-up that are listed doesn't matter.
fn Findings.is_challenged(self, pair: Pair, others: [Pair]) -> Bool {
  others.any(other => @score(pair) - @score(other) <= @cutoffs.margin)
}

fn Findings.score(self, pair: Pair) -> Score { @flood.scores.at(pair.source, pair.target) }

fn Findings.ranked(self, field: End) -> List<Pair> {
  rivals.ranked(@flood.scores, @decisions, field)
}

fn Findings.shortlist(self, ranked: [Pair]) -> List<Candidate> {
  ranked.first_items(@cutoffs.runners_up).map(pair => {
    Candidate { pair, score: @score(pair), evidence: @flood.evidence(@clues, pair) }
  })
}
