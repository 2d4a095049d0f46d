import colmatch { Candidate, Matcher, Options }
import ./helpers { columns }

fn phones(options: Options = Options {}) -> Matcher {
  Matcher(
    columns(["work phone", "phone"]),
    columns(["weight", "old home phone", "phone", "home phone", "height"]),
    options,
  )
}

fn targets(candidates: [Candidate]) -> List<Int> { candidates.map(each => Int(each.pair.target)) }

test "a match has runners-up for both of its fields, best first" {
  [found] = phones().propose().matches else panic("only the phones match")
  expect found.pair.target == 2 and targets(found.other_targets) == [3, 1, 0]
  expect found.other_sources.map(each => each.pair.source) == [0]
  expect found.other_targets[0].evidence.name == 599
}

test "an unmatched field has its nearest candidates" {
  expect targets(phones(Options { runners_up: 2 }).propose().unmatched_sources[0].nearest) == [2, 3]
}

test "a rejected pair isn't a runner-up" {
  var matcher = phones()
  matcher.reject(matcher.pair(["phone"], ["home phone"]))
  expect targets(matcher.propose().matches[0].other_targets) == [1, 0, 4]
}

test "a confirmed field has no runners-up, and isn't one" {
  var matcher = phones(Options { runners_up: 99 })
  matcher.confirm(matcher.pair(["phone"], ["phone"]))
  proposal = matcher.propose()
  expect proposal.matches[0].other_targets == [] and proposal.matches[0].other_sources == []
  expect targets(proposal.unmatched_sources[0].nearest) == [3, 1, 0, 4]
}
