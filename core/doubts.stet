// Finds the matches that the input can't settle. "customer.details.id" means "customer_id", but
// "order.lines.id" doesn't mean "order_id", and nothing tells the two apart. Nor does anything say
// whether "id" means "user.id" or "user.address.id".
//
// A doubt about two groups passes to their fields, and a winner may have to be lowered. So these
// are found inside the scoring, which is then worked out again. One that only has to raise a rival
// of a finished match belongs in questions.stet.

import ./appeal
import ./clues { Clues }
import ./decisions { Decisions }
import ./evidence { Evidence }
import ./forecast { Forecast }
import ./nesting { Nesting }
import ./outlines
import ./pairing { Pair }
import ./placement { Placement }
import ./schema { FieldId }
import ./scores { Score }
import ./sides { End, Side }
import ./spelling { Variant }

// Returns the pairs with the free bare names that a pair beats only by a group further out.
pub fn bare_rivals(
  winner: Pair,
  clues: Clues,
  decisions: Decisions,
  forecast: Forecast,
  margin: Score,
) -> List<Pair> {
  Side.all.flat_map(side => {
    bare_beside(winner, side, clues, decisions).filter(bare => {
      not wins_unaided(winner, bare, clues, margin)
        and not forecast.is_taken(End(side.other(), bare))
    })
  })
}

// For each field under a group that's in doubt for one further out, its namesakes under that one.
pub type Doubles = Map<End, List<FieldId>>

pub fn doubles(placement: Placement, clues: Clues) -> Doubles {
  var found = Doubles()
  if placement.outer_doubts.is_empty() { return found }
  for side in Side.all {
    own = side.schema(clues)
    numbers = outlines.numbered(own)
    var rivals = List.filled(own.fields.size, Set<FieldId>())
    for outer, winner in placement.outer_doubts {
      if side.field(outer) != side.field(winner) {
        rivals[side.field(winner)].add(side.field(outer))
      }
    }

    // A group comes before its fields, so its rivals are all known by then.
    for field, node in own.fields {
      parent = node.parent else continue
      namesakes = rivals[parent].keys().flat_map(group => {
        own.fields[group].children.filter(id => numbers[id] == numbers[field])
      })

      rivals[field].extend(namesakes)
      found[End { side, field }] = namesakes
    }
  }

  found
}

// Returns the pairs with the free, otherwise equal fields further out than one of a pair's own.
pub fn outer_rivals(
  winner: Pair,
  doubled: Doubles,
  placement: Placement,
  clues: Clues,
  decisions: Decisions,
  forecast: Forecast,
  margin: Score,
) -> List<Pair> {
  Side.all.flat_map(side => {
    field = side.field(winner)
    name = side.other().field(winner)
    Nesting { outer, named } = side.nestings(clues)[field]

    // A nearer group has a higher id. The name has to spell out none that the rival isn't in.
    around = outer.filter(id => {
      (named.get(name) else -1) <= (side.schema(clues).fields[id].parent else -1)
    })

    rivals = (around + (doubled.get(End { side, field }) else [])).filter(id => {
      rival = side.pair(id, name)
      decisions.is_open(rival)
        and not placement.barred.has(rival)
        and not forecast.is_taken(End(side, rival))
        and not hints_at(winner, side, id, clues)
        and appeal.suits_as_well(rival, winner, clues)
        and not wins_unaided(winner, rival, clues, margin)
        and not placement.prefers(side.other(), name, field, id)
    })

    rivals.map(id => side.pair(id, name))
  })
}

// Whether a name suits a pair's field better than its rival for a word of a group that only the
// field is in, as "billing_city" suits the "city" of "billing_address". Otherwise the two are
// namesakes, however they're spelled.
fn hints_at(pair: Pair, side: Side, rival: FieldId, clues: Clues) -> Bool {
  field = side.field(pair)
  name = side.other().field(pair)
  if side.name_likeness(clues, field, name) <= side.name_likeness(clues, rival, name) {
    return false
  }

  shared = Set.of(side.schema(clues).ancestors(rival))
  side.schema(clues).ancestors(field).any(group => {
    not shared.has(group) and side.name_likeness(clues, group, name) > 0
  })
}

// A pair that has much better samples, or the better kind, wins by those. A better name doesn't
// count.
fn wins_unaided(winner: Pair, rival: Pair, clues: Clues, margin: Score) -> Bool {
  (own, other) = (clues.unaided(winner), clues.unaided(rival))
  own.score() > Evidence { ..other, name: max(own.name, other.name) }.score() + margin
}

// If a pair's field on this side has a name there that spells out a group further out, returns its
// pairs with the bare names beside that.
fn bare_beside(pair: Pair, side: Side, clues: Clues, decisions: Decisions) -> List<Pair> {
  field = side.field(pair)
  fuller = side.other().field(pair)
  parent = side.schema(clues).fields[field].parent else return []
  sets = side.variants(clues)[parent]
  if sets.any(variants => variants.has(Variant { field: fuller, group: parent })) { return [] }

  other = side.other().schema(clues)
  sets.flat_map(variants => {
    side_by_side = variants.filter(variant => {
      other.fields[variant.field].parent == other.fields[fuller].parent
    })

    beside = spelling.candidates(side_by_side, side, field, clues, decisions)
    if not beside.any(variant => variant.field == fuller and variant.group is not none) {
      return []
    }

    beside.filter(variant => variant.group is none).map(variant => side.pair(field, variant.field))
  })
}
