// A name that spells out a group means the field directly in that group, if there's one. So
// "order_id" means "order.id", and not "order.lines.id", wherever it lies and whatever else
// "order.id" is matched with.

import ./clues { Clues }
import ./decisions { Decisions }
import ./evidence { unknown_content }
import ./pairing { Pair }
import ./sides { Side }
import ./twins { Appeal }

// Returns the open pairs whose name means another, otherwise equal field. Samples don't
// count, since two systems may well write the same id differently.
pub fn barred(clues: Clues, decisions: Decisions) -> Set<Pair> {
  var pairs = Set<Pair>()
  for side in Side.all {
    own = side.schema(clues)
    for field, nesting in side.nestings(clues) {
      for name, group in nesting.named {
        inner = side.pair(field, name)
        for id in nesting.outer {
          outer = side.pair(id, name)
          parent = own.fields[id].parent else continue
          if parent == group {
            if bars(outer, inner, clues, decisions) { pairs.add(inner) }
          } else if own.fields[field].parent == group
              and own.fields[parent].name == own.fields[group].name {
            // "parent_parent_id" means "parent.parent.id", and not "parent.id".
            if bars(inner, outer, clues, decisions) { pairs.add(outer) }
          }
        }
      }
    }
  }

  pairs
}

// Whether the pair that a name means keeps it from another field.
fn bars(meant: Pair, other: Pair, clues: Clues, decisions: Decisions) -> Bool {
  decisions.is_open(other)
    and not decisions.rejected.has(meant)
    and not decisions.kinds_clash(meant)
    and is_as_fit(meant, other, clues)
}

// Whether one pair's kinds and signs are as good as another's.
fn is_as_fit(pair: Pair, rival: Pair, clues: Clues) -> Bool {
  Appeal(clues, pair, true).kinds_suit >= Appeal(clues, rival, true).kinds_suit
    and clues.has_same_signs(pair) >= clues.has_same_signs(rival)
}

// Whether its samples are too. As for twins, those only matter if they contradict the names.
pub fn suits_as_well(pair: Pair, rival: Pair, clues: Clues) -> Bool {
  own = Appeal(clues, pair, true)
  other = Appeal(clues, rival, true)
  is_as_fit(pair, rival, clues)
    and own.values
      >= if own.names_agree { min(other.values, unknown_content) } else { other.values }
}
