// What else a field could be paired with.

import ./decisions { Decisions }
import ./pairing { Pair }
import ./scores { Grid }
import ./sides { End }

// Whether these pairs are best first, and none is there twice.
pub spec fn is_ranked(scores: Grid, pairs: [Pair]) -> Bool {
  (every pair in pairs { pair.source < scores.rows and pair.target < scores.columns })
    and every i, worse in pairs {
      every j in 0..i {
        pairs[j] != worse
          and scores.at(pairs[j].source, pairs[j].target) >= scores.at(worse.source, worse.target)
      }
    }
}

// Returns the pairs that a field is in and that are still undecided, best first. Ties are in the
// order of their fields.
pub fn ranked(scores: Grid, decisions: Decisions, end: End) -> List<Pair> {
  require scores.rows == decisions.source_kinds.size
  require scores.columns == decisions.target_kinds.size
  claim every pair: Pair {
    result.has(pair) == (end.is_in(pair) and decisions.is_open(pair))
  }

  claim is_ranked(scores, result)

  var pairs = match end.side {
    :source => List.filled_by(scores.columns, target => Pair { source: end.field, target })
    :target => List.filled_by(scores.rows, source => Pair { source, target: end.field })
  }

  prove every pair: Pair {
    if end.is_in(pair) and decisions.confirmed.covers(pair) {
      pairs[if end.side is :source { pair.target } else { pair.source }] == pair
    }
  }

  pairs.retain(pair => decisions.is_open(pair))
  pairs.sort_by_int(pair => -scores.at(pair.source, pair.target))
  pairs
}
