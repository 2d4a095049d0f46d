// What else a field could be paired with.

import ./decisions { Decisions }
import ./pairing { Pair }
import ./schema { FieldId }
import ./scores { Grid }

// A field of either schema.
pub type End = source(FieldId) | target(FieldId)

pub spec fn End.is_in(self, pair: Pair) -> Bool {
  match self {
    :source(id) => pair.source == id
    :target(id) => pair.target == id
  }
}

// Whether these pairs are best first, and none is there twice.
pub spec fn is_ranked(scores: Grid, pairs: [Pair]) -> Bool {
  (every pair in pairs { pair.source < scores.rows and pair.target < scores.columns })
    and every i, worse in pairs {
      every j in 0..i {
        pairs[j] != worse
          and scores.at(pairs[j].source, pairs[j].target) >= scores.at(worse.source, worse.target)
      }
    }
}

// Returns the pairs that a field is in and that are still undecided, best first. Ties are in the
// order of their fields.
pub fn ranked(scores: Grid, decisions: Decisions, field: End) -> List<Pair> {
  require scores.rows == decisions.source_kinds.size
  require scores.columns == decisions.target_kinds.size
  claim every pair: Pair {
    result.has(pair) == (field.is_in(pair) and decisions.is_open(pair))
  }

  claim is_ranked(scores, result)

  var pairs = match field {
    :source(source) => List.filled_by(scores.columns, target => Pair { source, target })
    :target(target) => List.filled_by(scores.rows, source => Pair { source, target })
  }

  prove every pair: Pair {
    if field.is_in(pair) and decisions.confirmed.covers(pair) {
      pairs[if field is :source(_) { pair.target } else { pair.source }] == pair
    }
  }

  pairs.retain(pair => decisions.is_open(pair))
  pairs.sort_by_int(pair => -scores.at(pair.source, pair.target))
  pairs
}
