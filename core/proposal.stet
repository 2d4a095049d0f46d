// Turns settled scores into what the caller is shown.

import ./decisions { Decisions }
import ./evidence { Evidence }
import ./flooding { Clues, Flood }
import ./pairing { Pair, Pairing }
import ./schema { FieldId }
import ./scores { Score }
import ./selection

// Each list is in the order of its fields, and the matches in the order of their sources.
pub data Proposal {
  matches: List<Match>,
  unmatched_sources: List<Unmatched>,
  unmatched_targets: List<Unmatched>,
}

pub data Match { pair: Pair, status: Status, score: Score, evidence: Evidence }

pub type Status = confirmed | clear

pub data Unmatched { field: FieldId }

pub data Cutoffs { threshold: Score }

// All that a proposal is made from.
pub data Findings { clues: read Clues, flood: Flood, decisions: read Decisions, cutoffs: Cutoffs }

pub fn Findings.proposal(self) -> Proposal {
  mapping = selection.select(@flood.scores, @decisions, @cutoffs.threshold)
  Proposal {
    matches: @matches(mapping),
    unmatched_sources: @unmatched(mapping.target_of),
    unmatched_targets: @unmatched(mapping.source_of),
  }
}

fn Findings.matches(self, mapping: Pairing) -> List<Match> {
  var matches = List<Match>()
  for source, partner in mapping.target_of {
    if partner is some(target) { matches.push(@match_of(Pair { source, target })) }
  }

  matches
}

fn Findings.match_of(self, pair: Pair) -> Match {
  Match {
    pair,
    status: if @decisions.confirmed.has(pair) { :confirmed } else { :clear },
    score: @flood.scores.at(pair.source, pair.target),
    evidence: @flood.evidence(@clues, pair),
  }
}

fn Findings.unmatched(self, partners: [FieldId?]) -> List<Unmatched> {
  var unmatched = List<Unmatched>()
  for field, partner in partners {
    if partner is none { unmatched.push(Unmatched { field }) }
  }

  unmatched
}
