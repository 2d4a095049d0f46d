// Turns settled scores into what the caller is shown.

import ./decisions { Decisions }
import ./evidence { Evidence }
import ./flooding { Clues, Flood }
import ./pairing { Pair, Pairing }
import ./rivals { End }
import ./schema { FieldId }
import ./scores { Score }
import ./selection

// Each list is in the order of its fields, and the matches in the order of their sources.
pub data Proposal {
  matches: List<Match>,
  unmatched_sources: List<Unmatched>,
  unmatched_targets: List<Unmatched>,
}

pub data Match {
  pair: Pair,
  status: Status,
  score: Score,
  evidence: Evidence,
  // The runners-up for the source field, and those for the target field, best first. A confirmed
  // match has none.
  other_targets: List<Candidate>,
  other_sources: List<Candidate>,
}

pub type Status = confirmed | clear

// A pair that wasn't chosen, and that the user could confirm.
pub data Candidate { pair: Pair, score: Score, evidence: Evidence }

// `nearest` has the field's best candidates, best first.
pub data Unmatched { field: FieldId, nearest: List<Candidate> }

pub data Cutoffs { threshold: Score, runners_up: Size }

// All that a proposal is made from.
pub data Findings { clues: read Clues, flood: Flood, decisions: read Decisions, cutoffs: Cutoffs }

pub fn Findings.proposal(self) -> Proposal {
  mapping = selection.select(@flood.scores, @decisions, @cutoffs.threshold)
  Proposal {
    matches: @matches(mapping),
    unmatched_sources: @unmatched(mapping.target_of, id => :source(id)),
    unmatched_targets: @unmatched(mapping.source_of, id => :target(id)),
  }
}

fn Findings.matches(self, mapping: Pairing) -> List<Match> {
  var matches = List<Match>()
  for source, partner in mapping.target_of {
    if partner is some(target) { matches.push(@match_of(Pair { source, target })) }
  }

  matches
}

fn Findings.match_of(self, pair: Pair) -> Match {
  other_targets = @ranked(:source(pair.source)).filter(other => other != pair)
  other_sources = @ranked(:target(pair.target)).filter(other => other != pair)
  Match {
    pair,
    status: if @decisions.confirmed.has(pair) { :confirmed } else { :clear },
    score: @score(pair),
    evidence: @flood.evidence(@clues, pair),
    other_targets: @shortlist(other_targets),
    other_sources: @shortlist(other_sources),
  }
}

fn Findings.unmatched(self, partners: [FieldId?], end: fn(FieldId) -> End) -> List<Unmatched> {
  var unmatched = List<Unmatched>()
  for field, partner in partners {
    if partner is none {
      unmatched.push(Unmatched { field, nearest: @shortlist(@ranked(end(field))) })
    }
  }

  unmatched
}

fn Findings.score(self, pair: Pair) -> Score { @flood.scores.at(pair.source, pair.target) }

fn Findings.ranked(self, field: End) -> List<Pair> {
  rivals.ranked(@flood.scores, @decisions, field)
}

fn Findings.shortlist(self, ranked: [Pair]) -> List<Candidate> {
  ranked.first_items(@cutoffs.runners_up).map(pair => {
    Candidate { pair, score: @score(pair), evidence: @flood.evidence(@clues, pair) }
  })
}
