// A whole group that's there again further out.

import colmatch { Matcher, Options }
import ./helpers { evidence_for, schema }

const user = `user{geo{lat, lng}, address{geo{lat, lng}, street, city}}`
const user_row = `geo{lat, lng}, street, city`

test "raising the outer group doesn't change the evidence of its fields" {
  matcher = Matcher(schema(user), schema(user_row), Options { runners_up: 99 })
  proposal = matcher.propose()
  group = evidence_for(proposal, matcher.pair(["user", "geo"], ["geo"]))
  field = evidence_for(proposal, matcher.pair(["user", "geo", "lat"], ["geo", "lat"]))
  expect group.floor is not none
  expect field.parent == colmatch.Evidence { ..group, floor: none }.score()

  for found in proposal.matches {
    expect found.other_sources.all(other => other.score == other.evidence.score())
  }
}
