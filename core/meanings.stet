// A name that spells out a group means the field directly in that group, if there's one. So
// "order_id" means "order.id", and not "order.lines.id", wherever it lies and whatever else
// "order.id" is matched with.

import ./clues { Clues }
import ./decisions { Decisions }
import ./evidence { unknown_content }
import ./pairing { Pair }
import ./sides { Side }
import ./twins { Appeal }

// Returns the open pairs whose name means an otherwise equal field further out. Samples don't
// count, since two systems may well write the same id differently.
pub fn barred(clues: Clues, decisions: Decisions) -> Set<Pair> {
  var pairs = Set<Pair>()
  for side in Side.all {
    own = side.schema(clues)
    for field, nesting in side.nestings(clues) {
      for name, group in nesting.named {
        inner = side.pair(field, name)
        is_barred = decisions.is_open(inner) and nesting.outer.any(id => {
          outer = side.pair(id, name)
          own.fields[id].parent == group
            and not decisions.rejected.has(outer)
            and not decisions.kinds_clash(outer)
            and is_as_fit(outer, inner, clues)
        })

        if is_barred { pairs.add(inner) }
      }
    }
  }

  pairs
}

// Whether one pair's kinds and signs are as good as another's.
fn is_as_fit(pair: Pair, rival: Pair, clues: Clues) -> Bool {
  Appeal(clues, pair, true).kinds_suit >= Appeal(clues, rival, true).kinds_suit
    and clues.has_same_signs(pair) >= clues.has_same_signs(rival)
}

// Whether its samples are too. As for twins, those only matter if they contradict the names.
pub fn suits_as_well(pair: Pair, rival: Pair, clues: Clues) -> Bool {
  own = Appeal(clues, pair, true)
  other = Appeal(clues, rival, true)
  is_as_fit(pair, rival, clues)
    and own.values
      >= if own.names_agree { min(other.values, unknown_content) } else { other.values }
}
