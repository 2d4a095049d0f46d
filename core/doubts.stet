// Finds the matches that only the name of a group further out decides. "customer.details.id" means
// "customer_id", but "order.lines.id" doesn't mean "order_id", and nothing tells the two apart.

import ./clues { Clues }
import ./decisions { Decisions }
import ./forecast { Forecast }
import ./moves { unaided }
import ./pairing { Pair }
import ./preferences { is_candidate }
import ./scores { Score }
import ./sides { End, Side }
import ./spelling { Variant }

// Returns the pairs with the free bare names that a pair beats only in that way.
pub fn bare_rivals(
  winner: Pair,
  clues: Clues,
  decisions: Decisions,
  forecast: Forecast,
  margin: Score,
) -> List<Pair> {
  Side.all.flat_map(side => {
    bare_beside(winner, side, clues, decisions).filter(bare => {
      // A name that has much better samples, or the better kind, wins by those.
      unaided(clues, winner).score() <= unaided(clues, bare).score() + margin
        and not forecast.is_taken(End(side.other(), bare))
    })
  })
}

// If a pair's field on this side has a name there that spells out a group further out, returns its
// pairs with the bare names beside that.
fn bare_beside(pair: Pair, side: Side, clues: Clues, decisions: Decisions) -> List<Pair> {
  field = side.field(pair)
  fuller = side.other().field(pair)
  parent = side.schema(clues).fields[field].parent else return []
  sets = side.variants(clues)[parent]
  if sets.any(variants => variants.has(Variant { field: fuller, group: parent })) { return [] }

  other = side.other().schema(clues)
  sets.flat_map(variants => {
    beside = variants.filter(variant => {
      other.fields[variant.field].parent == other.fields[fuller].parent
        and is_candidate(variant, side, field, clues, decisions)
    })

    if not beside.any(variant => variant.field == fuller and variant.group is not none) {
      return []
    }

    beside.filter(variant => variant.group is none).map(variant => side.pair(field, variant.field))
  })
}
