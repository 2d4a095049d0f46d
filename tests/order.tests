// Schemas whose scores once depended on the order of their fields. test/shuffled.stet draws more.

import colmatch { Matcher, Options }
import ./helpers { leaves, schema }
import ./trials { Trial }

// Each candidate pair with its score, as "field of a > field of b: score".
fn all_scores(trial: Trial) -> List<Text> {
  proposal = trial.propose()
  others = proposal.matches.flat_map(found => found.other_targets)
    + proposal.unmatched_sources.flat_map(left => left.nearest)
  scored = proposal.matches.map(found => (found.pair, found.score))
    + others.map(other => (other.pair, other.score))

  lines = scored.map(((pair, score)) => {
    "{trial.a().label(pair.source)} > {trial.b().label(pair.target)}: {score}"
  })

  lines.sorted()
}

fn expect_steady(a: Str, b: Str) {
  options = Options { runners_up: 99 }
  expect all_scores(Trial(schema(a), schema(b), options))
    == all_scores(Trial.as_given(schema(a), schema(b), options))
}

test "a tie between two places changes no score" {
  expect_steady(
    `billing{product{code, customer_id, order_id}}`,
    `billing{customer_id}, details{address{name, code, customer_id, city},`
      + `buyer{code, name, id, order_id}}`,
  )
}

test "nor do two equal fields of a moved group that want the same one" {
  (a, b) = (`order{buyer{id, name, url, tel, Tel}}`, `order{tel}, customer{id, name, url, tel}`)
  expect_steady(a, b)

  found = leaves(Matcher(schema(a), schema(b)))
  expect found.has("order.buyer.tel > customer.tel (ambiguous)")
  expect found.has("order.buyer.Tel > order.tel (ambiguous)")
}
