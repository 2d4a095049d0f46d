// What only the finished scores can show, and what they then have to be worked out again for.
// Nothing is ever unlearned, so that comes to an end.

import ./clues { Clues }
import ./decisions { Decisions }
import ./doubts
import ./forecast { Forecast }
import ./pairing { Pair }
import ./placement { Placement }
import ./preferences { Preference }
import ./proposal { Cutoffs }
import ./scores { Grid, Score, full }
import ./sides { End, Side }

pub type Hindsight {
  // Has a 1 for each pair whose fuller name goes to another field.
  lost: Grid,
  // Has a 1 for each pair that wins over a free bare name only by a group further out, or over a
  // free field further out.
  doubtful: Grid,
  // For the pair with each such bare name, the pair that wins over it.
  pub readonly doubts: Map<Pair, Pair> = Map(),
  // The same for the pair with each such field.
  pub readonly outer_doubts: Map<Pair, Pair> = Map(),
  // What each of those has to score to be too close to call. Lowering the winner instead could
  // leave the name unmatched.
  pub readonly floors: Map<Pair, Score> = Map(),
}

pub fn Hindsight.new(clues: Clues) -> Hindsight {
  blank = Grid(clues.names.rows, clues.names.columns)
  Hindsight { lost: blank, doubtful: blank }
}

// Whether all of a preference's fuller names go to other fields.
pub fn Hindsight.has_lost(self, preference: Preference) -> Bool {
  preference.pairs(preference.fuller).all(pair => @lost.at(pair.source, pair.target) == 1)
}

// Returns whether these scores showed anything new.
pub fn Hindsight.learn(
  edit self,
  scores: Grid,
  placement: Placement,
  clues: Clues,
  decisions: Decisions,
  cutoffs: Cutoffs,
) -> Bool {
  claim if result { @left_to_learn() < (old self).left_to_learn() }

  has_rivals = Side.all.any(side => {
    side.variants(clues).any(sets => not sets.is_empty())
      or side.nestings(clues).any(nesting => not nesting.outer.is_empty())
  })

  if not has_rivals { return false }
  forecast = Forecast(scores, decisions, cutoffs.threshold)
  if mark(edit @lost, lost_pairs(placement, scores, forecast)) { return true }

  // The doubts wait for that, since it can change which names are free.
  doubled = doubts.doubles(placement, clues)
  var winners = List<Pair>()
  for winner in forecast.chosen {
    for bare in doubts.bare_rivals(winner, clues, decisions, forecast, cutoffs.margin) {
      @doubts[bare] = winner
      winners.push(winner)
    }

    for outer in doubts.outer_rivals(
      winner, doubled, placement, clues, decisions, forecast, cutoffs.margin,
    ) {
      @outer_doubts[outer] = winner
      @floors[outer] = max(scores.at(winner.source, winner.target) - cutoffs.margin, 0)
      winners.push(winner)
    }
  }

  mark(edit @doubtful, winners)
}

// The pairs with the fuller names that kept a bare one from counting, and then went to other
// fields.
fn lost_pairs(placement: Placement, scores: Grid, forecast: Forecast) -> List<Pair> {
  placement.preferences.flat_map(preference => {
    fuller = preference.pairs(preference.fuller)
    are_lost = not preference.is_further_out
      and preference.pairs(preference.barer).any(pair => placement.is_outranked_by_name(pair))
      and fuller.all(pair => {
        forecast.outbids(End(preference.side.other(), pair), scores.at(pair.source, pair.target))
      })

    if are_lost { fuller } else { [] }
  })
}

// Returns whether any of the pairs is new.
fn mark(edit marks: Grid, pairs: [Pair]) -> Bool {
  claim marks.is_as_large_as(old marks)
  claim if result {
    marks.total() > (old marks).total()
  } else {
    marks.total() == (old marks).total()
  }

  var is_any_new = false
  for Pair { source, target } in pairs {
    if marks.at(source, target) > 0 { continue }
    marks.put(source, target, 1)
    is_any_new = true
  }

  is_any_new
}

pub spec fn Hindsight.left_to_learn(self) -> Int {
  claim result >= 0

  headroom(@lost) + headroom(@doubtful)
}

spec fn headroom(marks: Grid) -> Int { full * marks.rows * marks.columns - marks.total() }
