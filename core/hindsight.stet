// What only the finished scores can show, and what they then have to be worked out again for.
// Nothing is ever unlearned, so that comes to an end.

import ./clues { Clues }
import ./cutoffs { Cutoffs }
import ./decisions { Decisions }
import ./doubts
import ./forecast { Forecast }
import ./pair_sets { PairSet }
import ./pairing { Pair }
import ./placement { Placement }
import ./preferences { Preference }
import ./scores { Grid, Score }
import ./sides { End, Side }
import ./sign_wins { SignWin }

pub type Hindsight {
  // The pairs whose preferred name goes to another field.
  lost: PairSet,
  // The pairs that win over a free bare name only by a group further out, or over a free field
  // further out.
  doubtful: PairSet,
  // Each has the pairs that give a field of its side a winner in one of the sign wins.
  source_winners: PairSet,
  target_winners: PairSet,
  // The sign wins of the names that no other field takes.
  pub readonly sign_wins: List<SignWin> = [],
  // For the pair with each bare name that's free, the pair that wins over it.
  pub readonly doubts: Map<Pair, Pair> = Map(),
  // The same for the pair with each free field further out.
  pub readonly outer_doubts: Map<Pair, Pair> = Map(),
  // What each of those has to score to be too close to call. Lowering the winner instead could
  // leave the name unmatched.
  pub readonly floors: Map<Pair, Score> = Map(),
}

pub fn Hindsight.new(clues: Clues) -> Hindsight {
  blank = PairSet(clues.names.rows, clues.names.columns)
  Hindsight { lost: blank, doubtful: blank, source_winners: blank, target_winners: blank }
}

// Whether all of a preference's winners go to other fields.
pub fn Hindsight.has_lost(self, preference: Preference) -> Bool {
  preference.pairs(preference.winners).all(pair => @lost.has(pair))
}

// Returns whether these scores showed anything new.
pub fn Hindsight.learn(
  edit self,
  scores: Grid,
  placement: Placement,
  clues: Clues,
  decisions: Decisions,
  cutoffs: Cutoffs,
) -> Bool {
  claim if result { @left_to_learn() < (old self).left_to_learn() }

  has_rivals = Side.all.any(side => {
    side.variants(clues).any(sets => not sets.is_empty())
      or side.nestings(clues).any(nesting => not nesting.outer.is_empty())
  })

  found = sign_wins.find(scores, cutoffs.threshold, placement, clues, decisions)
  if not has_rivals and found.is_empty() { return false }
  forecast = Forecast(scores, decisions, cutoffs.threshold)
  if @lost.add_all(lost_pairs(placement, scores, forecast)) { return true }

  // A name isn't taken by a pair that loses on its signs itself, or two mistakes would excuse each
  // other. So the first forecast leaves those out.
  if not found.is_empty() {
    losers = Set.of(found.flat_map(win => win.losers.map(loser => win.pair(loser))))
    trial = Forecast(scores, decisions.without(losers), cutoffs.threshold)
    if @grant(found, scores, trial) or @grant(found, scores, forecast) { return true }
  }

  // The doubts wait for those, since they can change which names are free.
  doubled = doubts.doubles(placement, clues)
  var winners = List<Pair>()
  for winner in forecast.chosen {
    for bare in doubts.bare_rivals(winner, clues, decisions, forecast, cutoffs.margin) {
      @doubts[bare] = winner
      winners.push(winner)
    }

    for outer in doubts.outer_rivals(
      winner, doubled, placement, clues, decisions, forecast, cutoffs.margin,
    ) {
      @outer_doubts[outer] = winner
      @floors[outer] = max(scores.at(winner.source, winner.target) - cutoffs.margin, 0)
      winners.push(winner)
    }
  }

  @doubtful.add_all(winners)
}

// Grants the wins of the names that no other field outbids, and returns whether any is new.
fn Hindsight.grant(edit self, found: [SignWin], scores: Grid, forecast: Forecast) -> Bool {
  claim if result {
    @left_to_learn() < (old self).left_to_learn()
  } else {
    @left_to_learn() == (old self).left_to_learn()
  }

  var is_any_new = false
  for win in found {
    winners = win.winners.filter(winner => {
      pair = win.pair(winner)
      not forecast.outbids(End(win.side.other(), pair), scores.at(pair.source, pair.target))
    })

    pairs = winners.map(winner => win.pair(winner))
    is_new = if win.side is :source {
      @source_winners.add_all(pairs)
    } else {
      @target_winners.add_all(pairs)
    }

    if is_new {
      @sign_wins.push(SignWin { ..win, winners })
      is_any_new = true
    }
  }

  is_any_new
}

// The pairs with the preferred names that kept another from counting, and then went to other
// fields.
fn lost_pairs(placement: Placement, scores: Grid, forecast: Forecast) -> List<Pair> {
  placement.layout.preferences.flat_map(preference => {
    winners = preference.pairs(preference.winners)
    are_lost = preference.ground is not :further_out
      and preference.pairs(preference.losers).any(pair => placement.is_outranked_by_name(pair))
      and winners.all(pair => {
        forecast.outbids(End(preference.side.other(), pair), scores.at(pair.source, pair.target))
      })

    if are_lost { winners } else { [] }
  })
}

pub spec fn Hindsight.left_to_learn(self) -> Int {
  claim result >= 0

  @lost.missing() + @doubtful.missing() + @source_winners.missing() + @target_winners.missing()
}
