// Finds the matches that would be clear, but that the user has to be asked about.
//
// This comes after every other rule, and only raises a rival until it's too close to call. So it
// changes no match, and can't make one clear. Lowering the winner instead could lose its match.
// Those that the other rules have to know about are in doubts.stet, which is part of the scoring.

import ./clues { Clues }
import ./cutoffs { Cutoffs }
import ./decisions { Decisions }
import ./forecast { Forecast }
import ./pairing { Pair }
import ./parties
import ./scores { Best, Grid, Score }
import ./scoring { Scoring }
import ./sides { End, Side, ends }

// A match that would be clear, and another candidate of one of its fields that may be right.
pub data Question { winner: Pair, rival: Pair }

pub fn find(
  scoring: Scoring,
  clues: Clues,
  decisions: Decisions,
  cutoffs: Cutoffs,
) -> List<Question> {
  claim every question in result { question.is_sound(scoring.held, decisions, cutoffs.margin) }

  winners = clear_pairs(scoring.held, decisions, cutoffs)
  about_samples(winners, clues, decisions, cutoffs)
    + about_parties(winners, scoring, clues, decisions, cutoffs.threshold)
}

// Returns the scores with each rival no more than the margin below its winner.
pub fn raise_rivals(scores: Grid, questions: [Question], margin: Score) -> Grid {
  claim raises_rivals(result, scores, questions, margin)

  var raised = copy scores
  for Question { winner, rival } in questions {
    floor = scores.at(winner.source, winner.target) - margin
    if floor > raised.at(rival.source, rival.target) {
      raised.put(rival.source, rival.target, floor)
    }
  }

  raised
}

// The convincing pairs that lead all their rivals by more than the margin. One that scores 0 has no
// rivals, and is left out.
fn clear_pairs(scores: Grid, decisions: Decisions, cutoffs: Cutoffs) -> List<Pair> {
  claim every pair in result { leads(pair, scores, decisions, cutoffs.margin) }

  var pairs = List<Pair>()
  for source in 0..scores.rows {
    var best = Best {}
    for target in 0..scores.columns { best.offer(scores.at(source, target), target) }
    pair = Pair { source, target: best.at }
    if best.score > best.second and is_clear(pair, scores, decisions, cutoffs) { pairs.push(pair) }
  }

  pairs
}

fn is_clear(pair: Pair, scores: Grid, decisions: Decisions, cutoffs: Cutoffs) -> Bool {
  claim if result { leads(pair, scores, decisions, cutoffs.margin) }

  if not decisions.is_open(pair) { return false }
  score = scores.at(pair.source, pair.target)
  if score < cutoffs.threshold { return false }
  close = rivals_of(pair, decisions, rival => {
    scores.at(rival.source, rival.target) + cutoffs.margin >= score
  })

  close.is_empty()
}

// The other candidates of a pair's two fields that pass a test.
fn rivals_of(pair: Pair, decisions: Decisions, is_wanted: pure fn(Pair) -> Bool) -> List<Pair> {
  claim every rival: Pair {
    result.has(rival) == (pair.overlaps(rival) and decisions.is_open(rival) and is_wanted(rival))
  }

  var found = List<Pair>()
  for target in 0..decisions.target_kinds.size {
    invariant every seen: Pair {
      found.has(seen) == (seen.source == pair.source and seen.target < target and is_wanted(seen))
    }

    if is_wanted(Pair { ..pair, target }) { found.push(Pair { ..pair, target }) }
  }

  spec in_row = found
  for source in 0..decisions.source_kinds.size {
    invariant every seen: Pair {
      found.has(seen)
        == (in_row.has(seen)
          or seen.target == pair.target and seen.source < source and is_wanted(seen))
    }

    if is_wanted(Pair { ..pair, source }) { found.push(Pair { ..pair, source }) }
  }

  found.retain(rival => rival != pair and decisions.is_open(rival))
  found
}

// Asks about the winners that beat an exact match only by samples. Those of relatives count too, so
// the only way to tell is to score everything again without any.
fn about_samples(
  winners: [Pair],
  clues: Clues,
  decisions: Decisions,
  cutoffs: Cutoffs,
) -> List<Question> {
  claim every question in result { question.is_about(winners, decisions) }

  if not clues.values.has_any() { return [] }
  beaten = winners.flat_map(winner => {
    exact = rivals_of(winner, decisions, rival => clues.exactness.prefers(rival, winner))
    exact.map(rival => Question { winner, rival })
  })

  if beaten.is_empty() { return [] }
  other_clues = clues.without_samples()
  unsampled = Scoring(other_clues, decisions, cutoffs)
  forecast = Forecast(unsampled.held, decisions, cutoffs.threshold)
  beaten.filter(question => {
    score = unsampled.score(question.rival)
    may_be_chosen = score >= cutoffs.threshold
      and not ends(question.rival).any(end => forecast.outbids(end, score))
    may_be_chosen or unsampled.score(question.winner) <= score + cutoffs.margin
  })
}

// Asks about the winners that go to another party, while a free name has the field's own. That name
// counts if it's convincing before any rule holds it down, unless it means another field.
fn about_parties(
  winners: [Pair],
  scoring: Scoring,
  clues: Clues,
  decisions: Decisions,
  threshold: Score,
) -> List<Question> {
  claim every question in result { question.is_about(winners, decisions) }

  flood = scoring.flood
  var found = List<(Question, End)>()
  for winner in winners {
    invariant every each in found { each.0.is_about(winners, decisions) }

    if Side.all.any(side => side.schema(clues).fields[side.field(winner)].parent is none) {
      continue
    }

    convincing = rivals_of(winner, decisions, rival => {
      flood.scores.at(rival.source, rival.target) >= threshold
        and not flood.placement.barred.has(rival)
    })

    for side in Side.all {
      own = convincing.filter(rival => side.field(rival) == side.field(winner))
      for rival in parties.naming_own_party(own, winner, side, clues, decisions) {
        found.push((Question { winner, rival }, End(side.other(), rival)))
      }
    }
  }

  if found.is_empty() { return [] }
  forecast = Forecast(scoring.held, decisions, threshold)
  found.filter_map(((question, name)) => if forecast.is_taken(name) { none } else { question })
}

// The claims are written in these terms.

// Whether a candidate pair leads all its rivals by more than the margin.
spec fn leads(pair: Pair, scores: Grid, decisions: Decisions, margin: Score) -> Bool {
  decisions.is_open(pair) and every rival: Pair {
    if pair.overlaps(rival) and decisions.is_open(rival) {
      score_of(rival, scores) + margin < score_of(pair, scores)
    }
  }
}

spec fn score_of(pair: Pair, scores: Grid) -> Int { scores.cell(pair.source, pair.target) }

spec fn Question.is_about(self, winners: [Pair], decisions: Decisions) -> Bool {
  winners.has(@winner) and @winner.overlaps(@rival) and decisions.is_open(@rival)
}

pub spec fn Question.is_sound(self, scores: Grid, decisions: Decisions, margin: Score) -> Bool {
  leads(@winner, scores, decisions, margin)
    and @winner.overlaps(@rival)
    and decisions.is_open(@rival)
}

// Whether the rival is a candidate that's too close to call.
pub spec fn Question.is_asked(self, scores: Grid, decisions: Decisions, margin: Score) -> Bool {
  @winner.overlaps(@rival)
    and decisions.is_open(@rival)
    and score_of(@rival, scores) + margin >= score_of(@winner, scores)
}

// Whether each rival is within the margin of its winner's old score, and no pair has changed but by
// rising to just that.
pub spec fn raises_rivals(
  raised: Grid,
  scores: Grid,
  questions: [Question],
  margin: Score,
) -> Bool {
  (every question in questions {
    score_of(question.rival, raised) + margin >= score_of(question.winner, scores)
  })
    and every pair: Pair {
      score = score_of(pair, raised)
      score == score_of(pair, scores)
        or score > score_of(pair, scores) and any question in questions {
          question.rival == pair and score + margin == score_of(question.winner, scores)
        }
    }
}
