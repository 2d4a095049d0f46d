// Turns settled scores into what the caller is shown.

import ./clues { Clues }
import ./decisions { Decisions }
import ./evidence { Evidence }
import ./flooding { Flood }
import ./pairing { Pair, Pairing }
import ./rivals { End }
import ./schema { FieldId }
import ./scores { Grid, Score }
import ./selection

// Each list is in the order of its fields, and the matches in the order of their sources.
pub data Proposal {
  matches: List<Match>,
  unmatched_sources: List<Unmatched>,
  unmatched_targets: List<Unmatched>,
}

pub data Match {
  pair: Pair,
  status: Status,
  score: Score,
  evidence: Evidence,
  // The runners-up for the source field, and those for the target field, best first. A confirmed
  // match has none.
  other_targets: List<Candidate>,
  other_sources: List<Candidate>,
}

// A match is ambiguous if either field has another candidate that scores within the margin of it,
// or higher.
pub type Status = confirmed | clear | ambiguous

// A pair that wasn't chosen, and that the user could confirm.
pub data Candidate { pair: Pair, score: Score, evidence: Evidence }

// `nearest` has the field's best candidates, best first.
pub data Unmatched { field: FieldId, reason: Reason, nearest: List<Candidate> }

// `unconvincing` means that no candidate reached the threshold. Otherwise those that did went to
// other fields, and it's `ambiguous` if the best two are too close to call, or else `outbid`.
pub type Reason = unconvincing | outbid | ambiguous

pub data Cutoffs { threshold: Score, margin: Score, runners_up: Size }

// All that a proposal is made from. The scores are the flood's, after some have been held back.
pub data Findings {
  clues: read Clues,
  flood: Flood,
  scores: Grid,
  tie_breaks: Grid,
  decisions: read Decisions,
  cutoffs: Cutoffs,
} where scores.rows == decisions.source_kinds.size and scores.columns == decisions.target_kinds.size

pub fn Findings.proposal(self) -> Proposal {
  claim result.is_one_to_one()
  claim result.accounts_for(@decisions.source_kinds.size, @decisions.target_kinds.size)
  claim every pair: Pair {
    if @decisions.confirmed.has(pair) { result.has(pair) }
  }

  claim every found in result.matches { @describes(found) }
  claim every left in result.unmatched_sources { @are_open(left.nearest) }
  claim every left in result.unmatched_targets { @are_open(left.nearest) }
  claim @takes_the_best(result)

  mapping = selection.select(@scores, @tie_breaks, @decisions, @cutoffs.threshold)
  matches = @matches(mapping)

  // The fields that have a partner are exactly those in the matches.
  prove every id, partner in mapping.target_of {
    (partner is not none) == any found in matches { found.pair.source == id }
  }

  prove every id, partner in mapping.source_of {
    (partner is not none) == any found in matches { found.pair.target == id }
  }

  Proposal {
    matches,
    unmatched_sources: @unmatched(mapping.target_of, id => :source(id)),
    unmatched_targets: @unmatched(mapping.source_of, id => :target(id)),
  }
}

fn Findings.matches(self, mapping: Pairing) -> List<Match> {
  proved require mapping.target_of.size == @scores.rows
  proved require mapping.source_of.size == @scores.columns
  claim every found in result { mapping.has(found.pair) and @describes(found) }
  claim every pair: Pair {
    if mapping.has(pair) {
      any found in result { found.pair == pair }
    }
  }

  claim every i, found in result {
    every j in 0..i { result[j].pair.source < found.pair.source }
  }

  var matches = List<Match>()
  for source, partner in mapping.target_of {
    invariant every found in matches {
      found.pair.source < source and mapping.has(found.pair) and @describes(found)
    }

    if partner is some(target) { matches.push(@match_of(Pair { source, target })) }
  }

  matches
}

fn Findings.match_of(self, pair: Pair) -> Match {
  claim result.pair == pair and @describes(result)

  other_targets = @ranked(:source(pair.source)).filter(other => other != pair)
  other_sources = @ranked(:target(pair.target)).filter(other => other != pair)
  Match {
    pair,
    status: @status(pair, other_targets, other_sources),
    score: @score(pair),
    evidence: @evidence(pair),
    other_targets: @shortlist(other_targets),
    other_sources: @shortlist(other_sources),
  }
}

fn Findings.status(self, pair: Pair, other_targets: [Pair], other_sources: [Pair]) -> Status {
  if @decisions.confirmed.has(pair) { return :confirmed }
  is_close = @is_challenged(pair, other_targets) or @is_challenged(pair, other_sources)
  if is_close { :ambiguous } else { :clear }
}

fn Findings.unmatched(self, partners: [FieldId?], end: fn(FieldId) -> End) -> List<Unmatched> {
  claim every field: FieldId {
    (any left in result { left.field == field })
      == (field < partners.size and partners[field] is none)
  }

  claim every left in result { @are_open(left.nearest) }

  var unmatched = List<Unmatched>()
  for field, partner in partners {
    if partner is not none { continue }
    ranked = @ranked(end(field))
    unmatched.push(Unmatched { field, reason: @reason(ranked), nearest: @shortlist(ranked) })
  }

  unmatched
}

fn Findings.reason(self, ranked: [Pair]) -> Reason {
  best = ranked.first() else return :unconvincing
  if @score(best) < @cutoffs.threshold { return :unconvincing }
  if @is_challenged(best, ranked[1..]) { :ambiguous } else { :outbid }
}

// This looks at all the others, so that the number of runners-up that are listed doesn't matter.
fn Findings.is_challenged(self, pair: Pair, others: [Pair]) -> Bool {
  others.any(other => @score(pair) - @score(other) <= @cutoffs.margin)
}

fn Findings.score(self, pair: Pair) -> Score { @scores.at(pair.source, pair.target) }

fn Findings.evidence(self, pair: Pair) -> Evidence {
  is_held = @score(pair) < @flood.scores.at(pair.source, pair.target)
  Evidence { ..@flood.evidence(@clues, pair), ceiling: if is_held { @score(pair) } else { none } }
}

fn Findings.ranked(self, field: End) -> List<Pair> { rivals.ranked(@scores, @decisions, field) }

fn Findings.shortlist(self, ranked: [Pair]) -> List<Candidate> {
  claim every candidate in result { ranked.has(candidate.pair) }

  ranked.first_items(@cutoffs.runners_up).map(pair => {
    Candidate { pair, score: @score(pair), evidence: @evidence(pair) }
  })
}

// The claims are written in these terms.

spec fn share_a_field(a: Pair, b: Pair) -> Bool { a.source == b.source or a.target == b.target }

pub spec fn Proposal.has(self, pair: Pair) -> Bool {
  any found in @matches { found.pair == pair }
}

pub spec fn Proposal.is_one_to_one(self) -> Bool {
  every i, found in @matches {
    every j in 0..i { not share_a_field(@matches[j].pair, found.pair) }
  }
}

// Whether every field is either mapped or listed as unmatched, and not both.
pub spec fn Proposal.accounts_for(self, source_count: Int, target_count: Int) -> Bool {
  (every id in 0..source_count {
    (any found in @matches { found.pair.source == id })
      != (any left in @unmatched_sources { left.field == id })
  })
    and every id in 0..target_count {
      (any found in @matches { found.pair.target == id })
        != (any left in @unmatched_targets { left.field == id })
    }
}

// Whether each match is confirmed or convincing, and a convincing pair is only left out where one
// of its fields has a match that's at least as good.
pub spec fn Findings.takes_the_best(self, proposal: Proposal) -> Bool {
  (every found in proposal.matches {
    @decisions.confirmed.has(found.pair)
      or @decisions.is_open(found.pair) and found.score >= @cutoffs.threshold
  })
    and every pair: Pair {
      if @decisions.is_open(pair) and @score(pair) >= @cutoffs.threshold {
        any found in proposal.matches {
          share_a_field(found.pair, pair) and found.score >= @score(pair)
        }
      }
    }
}

spec fn Findings.are_open(self, candidates: [Candidate]) -> Bool {
  every candidate in candidates { @decisions.is_open(candidate.pair) }
}

// Whether a match has the right score and status, and only runners-up that could be confirmed.
pub spec fn Findings.describes(self, found: Match) -> Bool {
  found.score == @score(found.pair)
    and @are_open(found.other_targets)
    and @are_open(found.other_sources)
    and (found.status is :confirmed) == @decisions.confirmed.has(found.pair)
    and (found.status is :confirmed or (found.status is :ambiguous) == @has_close_rival(found.pair))
}

spec fn Findings.has_close_rival(self, pair: Pair) -> Bool {
  any rival: Pair {
    rival != pair
      and share_a_field(rival, pair)
      and @decisions.is_open(rival)
      and @score(rival) + @cutoffs.margin >= @score(pair)
  }
}
