// Scores every pair: floods the evidence, and holds back the pairs that a rule is against.

import ./clues { Clues }
import ./cutoffs { Cutoffs }
import ./decisions { Decisions }
import ./flooding { Flood }
import ./hindsight { Hindsight }
import ./pairing { Pair }
import ./precedence
import ./scores { Grid, Score }

pub data Scoring { flood: Flood, held: Grid }

pub fn Scoring.new(clues: Clues, decisions: Decisions, cutoffs: Cutoffs) -> Scoring {
  from clues

  claim result.held.lowers(result.flood.scores)
  claim precedence.is_held_back(clues, result.flood, cutoffs.threshold, cutoffs.margin, result.held)

  // Some rules depend on which names other fields take, so a first answer may call for another.
  var hindsight = Hindsight(clues)
  loop {
    decreases hindsight.left_to_learn()

    flood = flooding.settle(clues, decisions, hindsight)
    held = precedence.hold_back(clues, flood, cutoffs.threshold, cutoffs.margin)
    if not hindsight.learn(held, flood.placement, clues, decisions, cutoffs) {
      return Scoring { flood, held }
    }
  }
}

pub fn Scoring.score(self, pair: Pair) -> Score { @held.at(pair.source, pair.target) }
