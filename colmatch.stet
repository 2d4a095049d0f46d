// Proposes which fields of two nested schemas correspond, from their names, sample values and
// structure, and revises its proposal as the user confirms and rejects pairs.

pub module

import ./core/decisions { Decisions }
import ./core/evidence
import ./core/flooding { Clues }
import ./core/pairing
import ./core/proposal { Cutoffs, Findings }
import ./core/schema
import ./core/scores
import ./core/synonyms { Synonyms }

pub type Kind = schema.Kind
pub type Field = schema.Field
pub type FieldId = schema.FieldId
pub type Node = schema.Node
pub type Schema = schema.Schema
pub type PathError = schema.PathError
pub type Pair = pairing.Pair
pub type Refusal = decisions.Refusal
pub type Score = scores.Score
pub type Evidence = evidence.Evidence
pub type Proposal = proposal.Proposal
pub type Match = proposal.Match
pub type Status = proposal.Status
pub type Candidate = proposal.Candidate
pub type Unmatched = proposal.Unmatched
pub type Reason = proposal.Reason

pub data Options {
  // Kinds that are never paired, in either order.
  incompatible: List<(Kind, Kind)> = [],
  // Groups of phrases that mean the same. A phrase that's in several belongs to the last.
  synonyms: List<List<Text>> = english_synonyms,
  // The lowest score that's convincing.
  threshold: Score = 400,
  // Scores that differ by this much or less are too close to call.
  margin: Score = 50,
  // How many runners-up are listed for each field.
  runners_up: Size = 3,
}

pub const english_synonyms: List<List<Text>> = synonyms.english

// Two schemas, and the user's decisions about them. Copies share the costly part, so to offer undo,
// keep a copy from before each decision.
pub type Matcher { clues: Frozen<Clues>, decisions: Decisions, cutoffs: Cutoffs }

// Takes the top-level fields of each schema, and compares all their names and samples.
pub fn Matcher.new(source: [Field], target: [Field], options: Options = Options {}) -> Matcher {
  clues = Clues(Schema(source), Schema(target), Synonyms(options.synonyms))
  Matcher {
    decisions: Decisions(clues.source.kinds(), clues.target.kinds(), options.incompatible),
    clues: Frozen.of(clues),
    cutoffs: Cutoffs {
      threshold: options.threshold,
      margin: options.margin,
      runners_up: options.runners_up,
    },
  }
}

pub fn Matcher.source(self) -> read Schema { @clues.source }

pub fn Matcher.target(self) -> read Schema { @clues.target }

// Returns the pair of the fields that have these paths.
pub fn Matcher.pair(self, source: [Str], target: [Str]) -> Pair fails PathError {
  Pair { source: @source().find(source), target: @target().find(target) }
}

// Puts a pair in every later proposal. A refusal changes nothing.
pub fn Matcher.confirm(edit self, pair: Pair) fails Refusal { @decisions.confirm(pair) }

// Keeps a pair out of every later proposal. A refusal changes nothing.
pub fn Matcher.reject(edit self, pair: Pair) fails Refusal { @decisions.reject(pair) }

// Works out the mapping afresh, so it doesn't matter in what order the decisions were taken.
pub fn Matcher.propose(self) -> Proposal {
  flood = flooding.settle(@clues, @decisions)
  Findings { clues: @clues, flood, decisions: @decisions, cutoffs: @cutoffs }.proposal()
}
