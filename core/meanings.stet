// Where a field has a namesake further out, a name that spells out a group may mean just one of the
// two. It's then barred from the other, wherever it lies and whatever else the one is matched with.

import ./appeal
import ./clues { Clues }
import ./decisions { Decisions }
import ./pairing { Pair }
import ./schema { FieldId, Schema }
import ./sides { Side }

// Returns the open pairs whose name means another, otherwise equal field. Samples don't
// count, since two systems may well write the same id differently.
pub fn barred(clues: Clues, decisions: Decisions) -> Set<Pair> {
  var pairs = Set<Pair>()
  for side in Side.all {
    own = side.schema(clues)
    for field, nesting in side.nestings(clues) {
      for name, group in nesting.named {
        for outer in nesting.outer {
          Meaning { meant, other } = meaning_of(group, field, outer, own) else continue
          pair = side.pair(other, name)
          if bars(side.pair(meant, name), pair, clues, decisions) { pairs.add(pair) }
        }
      }
    }
  }

  pairs
}

// Which of two namesakes a name means, and which it doesn't.
type Meaning { meant: FieldId, other: FieldId }

// A name means the field that's directly in the group that it spells out. Returns none if that
// doesn't bar it from the other.
fn meaning_of(group: FieldId, inner: FieldId, outer: FieldId, schema: Schema) -> Meaning? {
  outer_group = try schema.fields[outer].parent

  // "order_id" means "order.id", and not "order.lines.id".
  if outer_group == group { return Meaning { meant: outer, other: inner } }

  // "parent_parent_id" means "parent.parent.id", and not "parent.id". An outer field is only barred
  // if its group has the same name, which makes the name seem to spell that out too.
  is_repeated = schema.fields[outer_group].name == schema.fields[group].name
  if schema.fields[inner].parent == group and is_repeated {
    Meaning { meant: inner, other: outer }
  } else {
    none
  }
}

// Whether the pair that a name means keeps it from another field.
fn bars(meant: Pair, other: Pair, clues: Clues, decisions: Decisions) -> Bool {
  decisions.is_open(other)
    and not decisions.rejected.has(meant)
    and not decisions.kinds_clash(meant)
    and appeal.is_as_fit(meant, other, clues)
}
