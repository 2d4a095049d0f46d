// Proposes which fields of two nested schemas correspond, from their names, sample values and
// structure, and revises its proposal as the user confirms and rejects pairs and skips fields.
//
// core/README.md follows the steps from `Matcher.new` to a proposal.

pub module

import ./core/clues { Clues }
import ./core/cutoffs { Cutoffs }
import ./core/decisions { Decisions }
import ./core/evidence
import ./core/memory
import ./core/pairing
import ./core/precedence
import ./core/proposal { Findings }
import ./core/questions
import ./core/recall { Recall }
import ./core/schema
import ./core/scores
import ./core/scoring { Scoring }
import ./core/sides { End }
import ./core/synonyms { Synonyms }
import ./core/tie_breaks

pub type Kind = schema.Kind
pub type Field = schema.Field
pub type FieldId = schema.FieldId
pub type Node = schema.Node
pub type Schema = schema.Schema
pub type PathError = schema.PathError
pub type Pair = pairing.Pair
pub type Refusal = decisions.Refusal
pub type Score = scores.Score
pub type Evidence = evidence.Evidence
pub type Proposal = proposal.Proposal
pub type Match = proposal.Match
pub type Status = proposal.Status
pub type Candidate = proposal.Candidate
pub type Unmatched = proposal.Unmatched
pub type Reason = proposal.Reason
pub type Memory = memory.Memory
pub type NotAMemory = memory.NotAMemory
pub type Unrecalled = recall.Unrecalled
pub type Obstacle = recall.Obstacle

pub data Options {
  // Kinds that are never paired, in either order.
  incompatible: List<(Kind, Kind)> = [],
  // Groups of phrases that mean the same. Groups that share a phrase are one group.
  synonyms: List<List<Text>> = english_synonyms,
  // The lowest score that's convincing.
  threshold: Score = 400,
  // Scores that differ by this much or less are too close to call.
  margin: Score = 50,
  // How many runners-up are listed for each field.
  runners_up: Size = 3,
}

pub const english_synonyms: List<List<Text>> = synonyms.english

// Two schemas, the user's decisions about them, and any memory of earlier ones. Copies share the
// costly parts, so to offer undo, keep a copy from before each decision.
pub type Matcher {
  clues: Frozen<Clues>,
  recall: Frozen<Recall>,
  decisions: Decisions,
  cutoffs: Cutoffs,
}
  claim @decisions.source_kinds == @clues.source.kinds()
  claim @decisions.target_kinds == @clues.target.kinds()
  claim every pub method {
    every pair: Pair {
      (if (old self).is_confirmed(pair) { @is_confirmed(pair) })
        and (if (old self).is_rejected(pair) { @is_rejected(pair) })
    }
  }

  claim every pub method {
    every id: FieldId {
      if (old self).is_skipped(id) { @is_skipped(id) }
    }
  }

  claim every pub method {
    @decisions.incompatible == old @decisions.incompatible
      and @cutoffs == old @cutoffs
      and identical(@clues, old @clues)
      and identical(@recall, old @recall)
  }

// Takes the top-level fields of each schema, and compares all their names and samples. This also
// settles which of a memory's decisions are recalled.
pub fn Matcher.new(
  source: [Field],
  target: [Field],
  options: Options = Options {},
  memory: Memory = Memory.empty(),
) -> Matcher {
  claim terminates
  claim result.source().numbers(schema.flattened(source))
  claim result.target().numbers(schema.flattened(target))
  claim result.decisions.incompatible == options.incompatible
  claim result.cutoffs.threshold == options.threshold and result.cutoffs.margin == options.margin
  claim result.cutoffs.runners_up == options.runners_up
  claim result.recall.holds(memory)
  claim every pair: Pair {
    not result.is_confirmed(pair) and not result.is_rejected(pair)
  }

  claim every id: FieldId { not result.is_skipped(id) }

  clues = Clues(Schema(source), Schema(target), Synonyms(options.synonyms))
  undecided = Decisions(clues.source.kinds(), clues.target.kinds(), options.incompatible)
  Matcher {
    recall: Frozen.of(Recall(memory, clues, undecided)),
    decisions: undecided,
    clues: Frozen.of(clues),
    cutoffs: Cutoffs {
      threshold: options.threshold,
      margin: options.margin,
      runners_up: options.runners_up,
    },
  }
}

pub fn Matcher.source(self) -> read Schema { @clues.source }

pub fn Matcher.target(self) -> read Schema { @clues.target }

// Returns the pair of the fields that have these paths.
pub fn Matcher.pair(self, source: [Str], target: [Str]) -> Pair fails PathError {
  claim terminates

  Pair { source: @source().find(source), target: @target().find(target) }
}

pub fn Matcher.is_confirmed(self, pair: Pair) -> Bool { @decisions.confirmed.has(pair) }

pub fn Matcher.is_rejected(self, pair: Pair) -> Bool { @decisions.rejected.has(pair) }

// Whether a source field was skipped, by itself or with a group around it.
pub fn Matcher.is_skipped(self, source: FieldId) -> Bool { @decisions.skipped.has(source) }

// Puts a pair in every later proposal. A refusal changes nothing.
pub fn Matcher.confirm(edit self, pair: Pair) fails Refusal {
  claim succeeds == ((old @decisions).is_open(pair) or (old self).is_confirmed(pair))
  claim every other: Pair {
    @is_confirmed(other) == ((old self).is_confirmed(other) or succeeds and other == pair)
      and @is_rejected(other) == (old self).is_rejected(other)
  }

  claim every id: FieldId { @is_skipped(id) == (old self).is_skipped(id) }
  claim if fails { identical(self, old self) }

  @decisions.confirm(pair)
}

// Keeps a pair out of every later proposal. A refusal changes nothing.
pub fn Matcher.reject(edit self, pair: Pair) fails Refusal {
  claim succeeds == (@decisions.confirmed.covers(pair) and not @is_confirmed(pair))
  claim every other: Pair {
    @is_rejected(other) == ((old self).is_rejected(other) or succeeds and other == pair)
      and @is_confirmed(other) == (old self).is_confirmed(other)
  }

  claim every id: FieldId { @is_skipped(id) == (old self).is_skipped(id) }
  claim if fails { identical(self, old self) }

  @decisions.reject(pair)
}

// Leaves a source field, and every field in it, unmatched in every later proposal. It's refused if
// one of them is confirmed, and a refusal changes nothing. A skip isn't saved in the memory.
pub fn Matcher.skip(edit self, source: FieldId) fails Refusal {
  claim succeeds
    == (source < @source().fields.size and every pair: Pair {
      if @is_confirmed(pair) { not @source().is_within(pair.source, source) }
    })

  claim every id: FieldId {
    @is_skipped(id) == ((old self).is_skipped(id) or succeeds and @source().is_within(id, source))
  }

  claim every pair: Pair {
    @is_confirmed(pair) == (old self).is_confirmed(pair)
      and @is_rejected(pair) == (old self).is_rejected(pair)
  }

  claim if fails { identical(self, old self) }

  if source >= @source().fields.size { fail :no_such_field }
  @decisions.skip(@source().subtree(source))
}

// Lists the saved decisions that weren't recalled. No later decision changes this.
pub fn Matcher.unrecalled(self) -> List<Unrecalled> { @recall.unrecalled() }

// Returns text to store, which `Memory(text)` reads. It holds this matcher's decisions and the
// saved ones that they haven't replaced, and never a skip or a sample.
pub fn Matcher.memory(self) -> Text {
  claim terminates

  memory.text_of(@recall.passed_on(@clues, @decisions))
}

// Works out the mapping afresh, so it doesn't matter in what order the decisions were taken.
pub fn Matcher.propose(self) -> Proposal {
  claim terminates
  claim result.is_one_to_one()
  claim result.accounts_for(@source().fields.size, @target().fields.size)
  claim every pair: Pair {
    if @is_confirmed(pair) { result.has(pair) }
  }

  claim every found in result.matches {
    @may_show(found.pair) and @may_offer(found.other_targets) and @may_offer(found.other_sources)
  }

  claim every left in result.unmatched_sources { @may_offer(left.nearest) }
  claim every left in result.unmatched_targets { @may_offer(left.nearest) }

  claim every pair: Pair {
    (any found in result.matches { found.pair == pair and found.status is :remembered })
      == @recall.confirms(@decisions, pair)
  }

  claim every found in result.matches { (found.status is :confirmed) == @is_confirmed(found.pair) }

  claim every left in result.unmatched_sources {
    (left.reason is :skipped) == @is_skipped(left.field)
  }

  claim every left in result.unmatched_targets { left.reason is not :skipped }

  // These hold whatever scores the flooding finds.
  spec findings = @findings()
  claim every found in result.matches { findings.describes(found) }
  claim every left in result.unmatched_sources { findings.explains(left, End.source(left.field)) }
  claim every left in result.unmatched_targets { findings.explains(left, End.target(left.field)) }
  claim findings.takes_the_best(result)
  claim every question in findings.questions {
    every found in result.matches { found.pair != question.winner or found.status is :ambiguous }
  }

  @findings().proposal()
}

fn Matcher.findings(self) -> Findings {
  claim identical(result.decisions, @recall.in_force(@decisions))
  claim identical(result.confirmed_by_hand, @decisions.confirmed) and result.cutoffs == @cutoffs
  claim every pair: Pair {
    if result.decisions.is_open(pair) or result.decisions.confirmed.has(pair) { @may_show(pair) }
  }

  claim result.scoring.held.lowers(result.scoring.flood.scores)
  claim precedence.is_held_back(
    @clues, result.scoring.flood, @cutoffs.threshold, @cutoffs.margin, result.scoring.held,
  )

  claim questions.raises_rivals(
    result.scores, result.scoring.held, result.questions, @cutoffs.margin,
  )
  claim every question in result.questions {
    question.is_asked(result.scores, result.decisions, @cutoffs.margin)
  }

  in_force = @recall.in_force(@decisions)
  scored = Scoring(@clues, in_force, @cutoffs)
  asked = questions.find(scored, @clues, in_force, @cutoffs)
  Findings {
    clues: @clues,
    scores: questions.raise_rivals(scored.held, asked, @cutoffs.margin),
    tie_breaks: tie_breaks.find(
      @clues,
      scored.flood.placement,
      asked.map(question => question.winner),
    ),
    scoring: scored,
    questions: asked,
    decisions: in_force,
    confirmed_by_hand: @decisions.confirmed,
    cutoffs: @cutoffs,
  }
}

// Whether a pair's fields exist and aren't skipped, it wasn't rejected by hand or by a recalled
// decision that hasn't fallen, and no declaration is against their kinds.
spec fn Matcher.may_show(self, pair: Pair) -> Bool {
  source = @source().fields.get(pair.source) else return false
  target = @target().fields.get(pair.target) else return false
  not @is_skipped(pair.source)
    and not @is_rejected(pair)
    and not @recall.rejects(@decisions, pair)
    and every kinds in @decisions.incompatible {
      kinds != (source.kind, target.kind) and kinds != (target.kind, source.kind)
    }
}

spec fn Matcher.may_offer(self, candidates: [Candidate]) -> Bool {
  every candidate in candidates { @may_show(candidate.pair) }
}
