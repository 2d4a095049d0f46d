// Turns settled scores into what the caller is shown.

import ./clues { Clues }
import ./cutoffs { Cutoffs }
import ./decisions { Decisions }
import ./evidence { Evidence }
import ./pairing { Pair, Pairing }
import ./questions { Question }
import ./rivals
import ./schema { FieldId }
import ./scores { Grid, Score }
import ./scoring { Scoring }
import ./selection
import ./sides { End, Side }

// Each list is in the order of its fields, and the matches in the order of their sources.
pub data Proposal {
  matches: List<Match>,
  unmatched_sources: List<Unmatched>,
  unmatched_targets: List<Unmatched>,
}

pub data Match {
  pair: Pair,
  status: Status,
  score: Score,
  evidence: Evidence,
  // The runners-up for the source field, and those for the target field, best first. A confirmed
  // or remembered match has none.
  other_targets: List<Candidate>,
  other_sources: List<Candidate>,
}

// A match is ambiguous if either field has another candidate that scores within the margin of it,
// or higher. It's remembered if it was confirmed in the memory, and not on this matcher.
pub type Status = confirmed | clear | ambiguous | remembered

// A pair that wasn't chosen, and that the user could confirm.
pub data Candidate { pair: Pair, score: Score, evidence: Evidence }

// `nearest` has the field's best candidates, best first.
pub data Unmatched { field: FieldId, reason: Reason, nearest: List<Candidate> }

// A source field that the user has `skipped` has no candidates. For any other, `unconvincing` means
// that no candidate reached the threshold. Otherwise those that did went to other fields, and it's
// `ambiguous` if the best two are too close to call, or else `outbid`.
pub type Reason = unconvincing | outbid | ambiguous | skipped

// All that a proposal is made from. The scores are the scoring's, after questions have raised some.
pub data Findings {
  clues: read Clues,
  scoring: Scoring,
  questions: List<Question>,
  scores: Grid,
  tie_breaks: Grid,
  // These include the recalled ones.
  decisions: Decisions,
  confirmed_by_hand: read Pairing,
  cutoffs: Cutoffs,
} where scores.rows == decisions.source_kinds.size and scores.columns == decisions.target_kinds.size

pub fn Findings.proposal(self) -> Proposal {
  claim result.is_one_to_one()
  claim result.accounts_for(@decisions.source_kinds.size, @decisions.target_kinds.size)
  claim every pair: Pair {
    if @decisions.confirmed.has(pair) { result.has(pair) }
  }

  claim every found in result.matches { @describes(found) }
  claim every left in result.unmatched_sources { @explains(left, End.source(left.field)) }
  claim every left in result.unmatched_targets { @explains(left, End.target(left.field)) }
  claim @takes_the_best(result)

  mapping = selection.select(@scores, @tie_breaks, @decisions, @cutoffs.threshold)
  matches = @matches(mapping)

  // The fields that have a partner are exactly those in the matches.
  prove every id, partner in mapping.target_of {
    (partner is not none) == any found in matches { found.pair.source == id }
  }

  prove every id, partner in mapping.source_of {
    (partner is not none) == any found in matches { found.pair.target == id }
  }

  Proposal {
    matches,
    unmatched_sources: @unmatched(mapping.target_of, :source),
    unmatched_targets: @unmatched(mapping.source_of, :target),
  }
}

fn Findings.matches(self, mapping: Pairing) -> List<Match> {
  proved require mapping.target_of.size == @scores.rows
  proved require mapping.source_of.size == @scores.columns
  claim every found in result { mapping.has(found.pair) and @describes(found) }
  claim every pair: Pair {
    if mapping.has(pair) {
      any found in result { found.pair == pair }
    }
  }

  claim every i, found in result {
    every j in 0..i { result[j].pair.source < found.pair.source }
  }

  var matches = List<Match>()
  for source, partner in mapping.target_of {
    invariant every found in matches {
      found.pair.source < source and mapping.has(found.pair) and @describes(found)
    }

    if partner is some(target) { matches.push(@match_of(Pair { source, target })) }
  }

  matches
}

fn Findings.match_of(self, pair: Pair) -> Match {
  claim result.pair == pair and @describes(result)

  other_targets = @rivals_of(pair, End.source(pair.source))
  other_sources = @rivals_of(pair, End.target(pair.target))
  Match {
    pair,
    status: @status(pair, other_targets, other_sources),
    score: @score(pair),
    evidence: @evidence(pair),
    other_targets: @shortlist(other_targets),
    other_sources: @shortlist(other_sources),
  }
}

fn Findings.rivals_of(self, pair: Pair, field: End) -> List<Pair> {
  claim rivals.is_ranked(@scores, result)
  claim every other: Pair { result.has(other) == @is_candidate(other, field, pair) }

  @ranked(field).filter(other => other != pair)
}

fn Findings.status(self, pair: Pair, other_targets: [Pair], other_sources: [Pair]) -> Status {
  if @decisions.confirmed.has(pair) {
    return if @confirmed_by_hand.has(pair) { :confirmed } else { :remembered }
  }

  is_close = @is_challenged(pair, other_targets) or @is_challenged(pair, other_sources)
  if is_close { :ambiguous } else { :clear }
}

fn Findings.unmatched(self, partners: [FieldId?], side: Side) -> List<Unmatched> {
  claim every field: FieldId {
    (any left in result { left.field == field })
      == (field < partners.size and partners[field] is none)
  }

  claim is_in_order(result, partners.size)
  claim every left in result { @explains(left, End { side, field: left.field }) }

  var unmatched = List<Unmatched>()
  for field, partner in partners {
    if partner is not none { continue }
    unmatched.push(@left_over(End { side, field }))
  }

  unmatched
}

fn Findings.left_over(self, end: End) -> Unmatched {
  claim result.field == end.field and @explains(result, end)

  field = end.field
  if @is_skipped(end) { return Unmatched { field, reason: :skipped, nearest: [] } }
  ranked = @ranked(end)
  Unmatched { field, reason: @reason(ranked), nearest: @shortlist(ranked) }
}

fn Findings.is_skipped(self, end: End) -> Bool {
  end.side is :source and @decisions.skipped.has(end.field)
}

fn Findings.reason(self, ranked: [Pair]) -> Reason {
  best = ranked.first() else return :unconvincing
  if @score(best) < @cutoffs.threshold { return :unconvincing }
  if @is_challenged(best, ranked[1..]) { :ambiguous } else { :outbid }
}

// This looks at all the others, so that the number of runners-up that are listed doesn't matter.
fn Findings.is_challenged(self, pair: Pair, others: [Pair]) -> Bool {
  others.any(other => @score(pair) - @score(other) <= @cutoffs.margin)
}

fn Findings.score(self, pair: Pair) -> Score { @scores.at(pair.source, pair.target) }

fn Findings.evidence(self, pair: Pair) -> Evidence {
  flood = @scoring.flood
  flooded = flood.scores.at(pair.source, pair.target)
  Evidence {
    ..flood.evidence(@clues, pair),
    ceiling: if @score(pair) < flooded { @score(pair) } else { none },
    floor: if @score(pair) > flooded { @score(pair) } else { flood.floor(pair) },
  }
}

fn Findings.ranked(self, field: End) -> List<Pair> { rivals.ranked(@scores, @decisions, field) }

fn Findings.shortlist(self, ranked: [Pair]) -> List<Candidate> {
  claim result.size == min(ranked.size, @cutoffs.runners_up)
  claim every at, candidate in result {
    candidate.pair == ranked[at] and candidate.score == @score(ranked[at])
  }

  ranked.first_items(@cutoffs.runners_up).map(pair => {
    Candidate { pair, score: @score(pair), evidence: @evidence(pair) }
  })
}

// The claims are written in these terms.

spec fn share_a_field(a: Pair, b: Pair) -> Bool { a.source == b.source or a.target == b.target }

pub spec fn Proposal.has(self, pair: Pair) -> Bool {
  any found in @matches { found.pair == pair }
}

pub spec fn Proposal.is_one_to_one(self) -> Bool {
  every i, found in @matches {
    every j in 0..i { not share_a_field(@matches[j].pair, found.pair) }
  }
}

// Whether these are fields of a schema of this size, in order, so that none is listed twice.
spec fn is_in_order(unmatched: [Unmatched], count: Int) -> Bool {
  every i, left in unmatched {
    left.field < count and every j in 0..i { unmatched[j].field < left.field }
  }
}

// Whether every field is either mapped or listed once as unmatched, and not both.
pub spec fn Proposal.accounts_for(self, source_count: Int, target_count: Int) -> Bool {
  is_in_order(@unmatched_sources, source_count)
    and is_in_order(@unmatched_targets, target_count)
    and (every id in 0..source_count {
      (any found in @matches { found.pair.source == id })
        != (any left in @unmatched_sources { left.field == id })
    })
    and every id in 0..target_count {
      (any found in @matches { found.pair.target == id })
        != (any left in @unmatched_targets { left.field == id })
    }
}

// Whether each match is confirmed or convincing, and a convincing pair is only left out where one
// of its fields has a match that's at least as good.
pub spec fn Findings.takes_the_best(self, proposal: Proposal) -> Bool {
  (every found in proposal.matches {
    @decisions.confirmed.has(found.pair)
      or @decisions.is_open(found.pair) and found.score >= @cutoffs.threshold
  })
    and every pair: Pair {
      if @decisions.is_open(pair) and @score(pair) >= @cutoffs.threshold {
        any found in proposal.matches {
          share_a_field(found.pair, pair) and found.score >= @score(pair)
        }
      }
    }
}

// The scores alone settle the clear matches, so the tie breaks only choose among ambiguous ones.
pub proof fn clear_by_scores_alone(findings: Findings, proposal: Proposal, pair: Pair) {
  require findings.takes_the_best(proposal)
  require every found in proposal.matches { findings.describes(found) }
  claim (any found in proposal.matches { found.pair == pair and found.status is :clear })
    == (findings.decisions.is_open(pair)
      and findings.score(pair) >= findings.cutoffs.threshold
      and not findings.has_close_rival(pair))
}

// Whether the user could still confirm this pair for a field, in place of any that it has.
spec fn Findings.is_candidate(self, pair: Pair, field: End, matched: Pair?) -> Bool {
  field.is_in(pair) and @decisions.is_open(pair) and pair != matched
}

// Whether these are a field's own best candidates, each once and best first, and as many as were
// asked for.
spec fn Findings.lists(self, listed: [Candidate], field: End, matched: Pair?) -> Bool {
  listed.size <= @cutoffs.runners_up
    and (every i, candidate in listed {
      @is_candidate(candidate.pair, field, matched)
        and candidate.score == @score(candidate.pair)
        and every j in 0..i {
          listed[j].pair != candidate.pair and listed[j].score >= candidate.score
        }
    })
    and every pair: Pair {
      if @is_candidate(pair, field, matched) and not (any each in listed { each.pair == pair }) {
        listed.size == @cutoffs.runners_up and every each in listed { each.score >= @score(pair) }
      }
    }
}

// Whether an unmatched field has its nearest candidates, and the right reason.
pub spec fn Findings.explains(self, left: Unmatched, field: End) -> Bool {
  @lists(left.nearest, field, none)
    and (left.reason is :skipped) == @is_skipped(field)
    and (left.reason is :unconvincing | :skipped) == not @has_convincing_candidate(field)
    and (left.reason is :unconvincing | :skipped
      or (left.reason is :outbid) == @has_clear_favorite(field))
}

spec fn Findings.has_convincing_candidate(self, field: End) -> Bool {
  any pair: Pair {
    @is_candidate(pair, field, none) and @score(pair) >= @cutoffs.threshold
  }
}

// Whether one of a field's candidates leads all the others by more than the margin.
spec fn Findings.has_clear_favorite(self, field: End) -> Bool {
  any best: Pair { @is_favorite(best, field) }
}

spec fn Findings.is_favorite(self, best: Pair, field: End) -> Bool {
  @is_candidate(best, field, none) and every rival: Pair {
    if @is_candidate(rival, field, best) { @score(rival) + @cutoffs.margin < @score(best) }
  }
}

// Whether a match has the right score, runners-up and status.
pub spec fn Findings.describes(self, found: Match) -> Bool {
  found.score == @score(found.pair)
    and @lists(found.other_targets, End.source(found.pair.source), found.pair)
    and @lists(found.other_sources, End.target(found.pair.target), found.pair)
    and (found.status is :confirmed | :remembered) == @decisions.confirmed.has(found.pair)
    and if @decisions.confirmed.has(found.pair) {
      (found.status is :confirmed) == @confirmed_by_hand.has(found.pair)
    } else {
      (found.status is :ambiguous) == @has_close_rival(found.pair)
    }
}

spec fn Findings.has_close_rival(self, pair: Pair) -> Bool {
  any rival: Pair {
    rival != pair
      and share_a_field(rival, pair)
      and @decisions.is_open(rival)
      and @score(rival) + @cutoffs.margin >= @score(pair)
  }
}
