// Schemas whose scores once depended on the order of their fields. test/shuffled.stet draws more.

import colmatch { Field, Matcher, Options }
import ./helpers { in_reverse, leaves, schema, turned }

// Each candidate pair with its score, as "field of a > field of b: score".
fn all_scores(a: [Field], b: [Field], is_exchanged: Bool) -> List<Text> {
  options = Options { runners_up: 99 }
  matcher = if is_exchanged { Matcher(b, a, options) } else { Matcher(a, b, options) }
  proposal = matcher.propose()
  others = proposal.matches.flat_map(found => found.other_targets)
    + proposal.unmatched_sources.flat_map(left => left.nearest)
  scored = proposal.matches.map(found => (found.pair, found.score))
    + others.map(other => (other.pair, other.score))

  own = if is_exchanged { matcher.target() } else { matcher.source() }
  other = if is_exchanged { matcher.source() } else { matcher.target() }
  lines = scored.map(((pair, score)) => {
    from_a = turned(pair, is_exchanged)
    "{own.label(from_a.source)} > {other.label(from_a.target)}: {score}"
  })

  lines.sorted()
}

fn expect_steady(a: Str, b: Str) {
  source = each(schema(a), in_reverse(schema(a)))
  target = each(schema(b), in_reverse(schema(b)))
  expect all_scores(source, target, each(false, true)) == all_scores(schema(a), schema(b), false)
}

test "a tie between two places changes no score" {
  expect_steady(
    `billing{product{code, customer_id, order_id}}`,
    `billing{customer_id}, details{address{name, code, customer_id, city},`
      + `buyer{code, name, id, order_id}}`,
  )
}

test "nor do two equal fields of a moved group that want the same one" {
  (a, b) = (`order{buyer{id, name, url, tel, Tel}}`, `order{tel}, customer{id, name, url, tel}`)
  expect_steady(a, b)

  found = leaves(Matcher(schema(a), schema(b)))
  expect found.has("order.buyer.tel > customer.tel (ambiguous)")
  expect found.has("order.buyer.Tel > order.tel (ambiguous)")
}
