// What else a field could be paired with.

import ./decisions { Decisions }
import ./pairing { Pair }
import ./schema { FieldId }
import ./scores { Grid }

// A field of either schema.
pub type End = source(FieldId) | target(FieldId)

// Returns the pairs that a field is in and that are still undecided, best first. Ties are in the
// order of their fields.
pub fn ranked(scores: Grid, decisions: Decisions, field: End) -> List<Pair> {
  var pairs = match field {
    :source(source) => List.filled_by(scores.columns, target => Pair { source, target })
    :target(target) => List.filled_by(scores.rows, source => Pair { source, target })
  }

  pairs.retain(pair => decisions.is_open(pair))
  pairs.sort_by_int(pair => -scores.at(pair.source, pair.target))
  pairs
}
