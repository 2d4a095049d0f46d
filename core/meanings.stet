// A name that spells out a group means the field directly in that group, if there's one. So
// "order_id" means "order.id", and not "order.lines.id", wherever it lies and whatever else
// "order.id" is matched with.

import ./clues { Clues }
import ./decisions { Decisions }
import ./evidence { unknown_content }
import ./pairing { Pair }
import ./sides { Side }
import ./twins { Appeal }

// Returns the open pairs whose name means an otherwise equal field further out.
pub fn barred(clues: Clues, decisions: Decisions) -> Set<Pair> {
  var pairs = Set<Pair>()
  for side in Side.all {
    own = side.schema(clues)
    for field, nesting in side.nestings(clues) {
      for name, group in nesting.named {
        inner = side.pair(field, name)
        is_barred = decisions.is_open(inner) and nesting.outer.any(id => {
          outer = side.pair(id, name)
          own.fields[id].parent == group
            and not decisions.rejected.has(outer)
            and not decisions.kinds_clash(outer)
            and suits_as_well(outer, inner, clues)
        })

        if is_barred { pairs.add(inner) }
      }
    }
  }

  pairs
}

// Whether one pair's kinds, signs and samples are as good as another's. As for twins, samples only
// matter if they contradict the names.
pub fn suits_as_well(pair: Pair, rival: Pair, clues: Clues) -> Bool {
  own = Appeal(clues, pair, true)
  other = Appeal(clues, rival, true)
  own.kinds_suit >= other.kinds_suit
    and clues.has_same_signs(pair) >= clues.has_same_signs(rival)
    and own.values
      >= if own.names_agree { min(other.values, unknown_content) } else { other.values }
}
