// The claims only put ceilings on scores, so they'd allow the rules to hold every pair down to 0.
// This checks that between them the rules never lose the plainest match there is.

import colmatch { Field, Matcher }
import ./drawing { add_path }
import ./helpers { in_reverse }

type Level = order | customer | address | lines | customer_address
type Levels = List<Level> where it.size <= 3
type Word = id | city | town | order_id | customer_id | orderdate | date | address_city

type Leaf { levels: Levels, word: Word }
type Leaves = List<Leaf> where it.size <= 12

test "each field goes to itself in a reordered copy of its schema" (leaves: Leaves) {
  var fields = List<Field>()
  for Leaf { levels, word } in leaves {
    add_path(edit fields, levels.map(level => copy level.name) + [copy word.name], [])
  }

  matcher = Matcher(fields, in_reverse(fields))
  proposal = matcher.propose()
  expect proposal.unmatched_sources.is_empty()
  for found in proposal.matches {
    expect matcher.source().path(found.pair.source) == matcher.target().path(found.pair.target)
  }
}
