// Chooses the mapping, whatever the scores are.

import ./decisions { Decisions }
import ./pairing { Pair, Pairing }
import ./scores { Grid, Score, full }

// Adds convincing pairs to the confirmed ones, best first, skipping those whose fields are taken.
// Maximizing the total instead could break up a plain match to make two doubtful ones. Ties go to
// the higher tie break, and then to the fields that come first, so identical columns pair in order.
pub fn select(scores: Grid, tie_breaks: Grid, decisions: Decisions, threshold: Score) -> Pairing {
  require scores.rows == decisions.source_kinds.size
  require scores.columns == decisions.target_kinds.size
  claim result.target_of.size == scores.rows and result.source_of.size == scores.columns
  claim every pair: Pair {
    if decisions.confirmed.has(pair) { result.has(pair) }
  }

  claim every pair: Pair {
    if result.has(pair) {
      decisions.confirmed.has(pair) or is_convincing(scores, decisions, threshold, pair)
    }
  }

  // A convincing pair is left out only for one that's at least as good.
  claim every pair: Pair {
    if is_convincing(scores, decisions, threshold, pair) {
      is_served(result, scores, pair, scores.at(pair.source, pair.target))
    }
  }

  var mapping = decisions.confirmed
  ranked = contenders(scores, tie_breaks, decisions, threshold)
  for at, pair in ranked {
    invariant every added: Pair {
      if mapping.has(added) { decisions.confirmed.has(added) or ranked[..at].has(added) }
    }

    invariant every done in ranked[..at] {
      is_served(mapping, scores, done, scores.at(done.source, done.target))
    }

    // Whatever took one of this pair's fields was ranked before it.
    prove is_convincing(scores, decisions, threshold, pair)
    prove if mapping.target_of[pair.source] is some(target) {
      ranked[..at].has(Pair { ..pair, target })
    }

    prove if mapping.source_of[pair.target] is some(source) {
      ranked[..at].has(Pair { ..pair, source })
    }

    if mapping.has_room_for(pair) { mapping.add(pair) }
  }

  mapping
}

// Returns the convincing pairs, best first.
pub fn contenders(
  scores: Grid,
  tie_breaks: Grid,
  decisions: Decisions,
  threshold: Score,
) -> List<Pair> {
  require tie_breaks.rows == scores.rows and tie_breaks.columns == scores.columns
  claim every pair: Pair {
    result.has(pair) == is_convincing(scores, decisions, threshold, pair)
  }

  claim every i, better in result {
    every worse in result[i..] {
      scores.at(better.source, better.target) >= scores.at(worse.source, worse.target)
    }
  }

  var pairs = List<Pair>()
  for source in 0..scores.rows {
    for target in 0..scores.columns {
      invariant every seen: Pair {
        pairs.has(seen)
          == ((seen.source < source or seen.source == source and seen.target < target)
            and is_convincing(scores, decisions, threshold, seen))
      }

      pair = Pair { source, target }
      if is_convincing(scores, decisions, threshold, pair) { pairs.push(pair) }
    }
  }

  pairs.sort_by_int(pair => -priority(scores, tie_breaks, pair))

  pairs
}

fn priority(scores: Grid, tie_breaks: Grid, pair: Pair) -> Int {
  claim result / (full + 1) == scores.at(pair.source, pair.target)

  scores.at(pair.source, pair.target) * (full + 1) + tie_breaks.at(pair.source, pair.target)
}

fn is_convincing(scores: Grid, decisions: Decisions, threshold: Score, pair: Pair) -> Bool {
  claim never panics

  pair.source < scores.rows
    and pair.target < scores.columns
    and scores.at(pair.source, pair.target) >= threshold
    and decisions.is_open(pair)
}

// Whether one of a pair's fields is mapped with at least this score.
spec fn is_served(mapping: Pairing, scores: Grid, pair: Pair, score: Int) -> Bool {
  (mapping.target_of[pair.source] is some(target) and scores.at(pair.source, target) >= score)
    or (mapping.source_of[pair.target] is some(source) and scores.at(source, pair.target) >= score)
}
