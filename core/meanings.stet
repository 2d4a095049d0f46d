// A name that spells out a group means the field directly in that group, if there's one. So
// "order_id" means "order.id", and not "order.lines.id", wherever it lies and whatever else
// "order.id" is matched with.

import ./appeal
import ./clues { Clues }
import ./decisions { Decisions }
import ./pairing { Pair }
import ./sides { Side }

// Returns the open pairs whose name means another, otherwise equal field. Samples don't
// count, since two systems may well write the same id differently.
pub fn barred(clues: Clues, decisions: Decisions) -> Set<Pair> {
  var pairs = Set<Pair>()
  for side in Side.all {
    own = side.schema(clues)
    for field, nesting in side.nestings(clues) {
      for name, group in nesting.named {
        inner = side.pair(field, name)
        for id in nesting.outer {
          outer = side.pair(id, name)
          parent = own.fields[id].parent else continue
          if parent == group {
            if bars(outer, inner, clues, decisions) { pairs.add(inner) }
          } else if own.fields[field].parent == group
              and own.fields[parent].name == own.fields[group].name {
            // "parent_parent_id" means "parent.parent.id", and not "parent.id".
            if bars(inner, outer, clues, decisions) { pairs.add(outer) }
          }
        }
      }
    }
  }

  pairs
}

// Whether the pair that a name means keeps it from another field.
fn bars(meant: Pair, other: Pair, clues: Clues, decisions: Decisions) -> Bool {
  decisions.is_open(other)
    and not decisions.rejected.has(meant)
    and not decisions.kinds_clash(meant)
    and appeal.is_as_fit(meant, other, clues)
}
