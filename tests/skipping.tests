// Skipping a source field, and how that meets the other decisions.

import colmatch { Matcher, Memory, Options, Pair, Unmatched }
import ./helpers { column, leaves, mapping, schema }
import ./months { after, confirmed_in_order, january, listed, respelled }

fn skipped(matcher: Matcher) -> List<Int> {
  List.filled_by(matcher.source().fields.size, id => id).filter(id => matcher.is_skipped(id))
}

fn reasons(unmatched: [Unmatched]) -> List<Text> {
  unmatched.map(left => "{left.field} {left.reason}")
}

test "a skipped field doesn't come back as another" {
  var matcher = Matcher(schema(`phone`), schema(`home_phone, work_phone, mobile_phone`))
  matcher.skip(0)
  proposal = matcher.propose()
  expect proposal.matches == [] and reasons(proposal.unmatched_sources) == ["0 skipped"]
  expect reasons(proposal.unmatched_targets)
    == ["0 unconvincing", "1 unconvincing", "2 unconvincing"]
  expect (proposal.unmatched_sources + proposal.unmatched_targets).all(left => left.nearest == [])
  expect not matcher.is_rejected(Pair { source: 0, target: each(0..3) })
}

test "a skipped field takes no target, and makes no match ambiguous" {
  var matcher = Matcher(schema(each(`Tel 1, Tel 2`, `phone, phone`)), schema(`phone`))
  expect matcher.propose().matches.map(found => "{found.pair.source} {found.status}")
    == ["0 ambiguous"]

  matcher.skip(0)
  [found] = matcher.propose().matches else panic("the phone is matched")
  expect found.pair.source == 1 and found.status == :clear
  expect found.other_sources == [] and found.other_targets == []
}

test "skipping a group skips every field in it" {
  var matcher =
    Matcher(schema(`old{street, city, geo{lat}}, current{street, city}`), schema(`street, city`))
  matcher.skip(0)
  expect skipped(matcher) == [0, 1, 2, 3, 4]
  expect reasons(matcher.propose().unmatched_sources)
    == ["0 skipped", "1 skipped", "2 skipped", "3 skipped", "4 skipped", "5 unconvincing"]
  expect leaves(matcher) == ["current.street > street (clear)", "current.city > city (clear)"]
}

fn without_zip(options: Options = Options {}) -> Matcher {
  billing = schema(`billing{street, city, zip}`)
  var matcher = Matcher(billing, billing, options)
  matcher.skip(matcher.source().find(["billing", "zip"]))
  matcher
}

test "skipping a field doesn't skip its group" {
  matcher = without_zip()
  expect skipped(matcher) == [3]
  expect mapping(matcher)
    == ["billing > billing", "billing.street > billing.street", "billing.city > billing.city"]
  expect matcher.propose().matches.all(found => found.status is :clear)
  expect reasons(matcher.propose().unmatched_targets) == ["3 unconvincing"]
}

fn nearest_to_zip(matcher: Matcher) -> List<Text> {
  matcher.propose().unmatched_targets[0].nearest
    .map(near => matcher.source().label(near.pair.source))
}

test "the target of a skipped field keeps its other candidates" {
  expect nearest_to_zip(without_zip()) == ["billing.street", "billing.city", "billing"]
  expect nearest_to_zip(without_zip(Options { incompatible: [(:record, :text)] }))
    == ["billing.street", "billing.city"]
}

test "a skipped field can be skipped again or rejected, but not confirmed" {
  var matcher = Matcher(schema(`Tel 1, Tel 2`), schema(`phone`))
  pair = matcher.pair(["Tel 1"], ["phone"])
  matcher.skip(0)
  expect leaves(matcher) == ["Tel 2 > phone (clear)"]
  proposal = matcher.propose()

  matcher.skip(0)
  expect matcher.propose() == proposal
  expect matcher.skip(2) fails :no_such_field
  expect matcher.propose() == proposal and not matcher.is_skipped(2)
  expect matcher.confirm(pair) fails :was_skipped
  expect matcher.propose() == proposal and not matcher.is_confirmed(pair)
  matcher.reject(pair)
  expect matcher.propose() == proposal and matcher.is_rejected(pair)
  expect matcher.confirm(pair) fails :was_skipped
}

test "refusing to skip a field that doesn't exist doesn't speak of a pair" {
  var matcher = Matcher(schema("Tel"), schema("phone")), message = ""
  matcher.skip(1) catch refusal { message = "{refusal}" }
  expect message == "a field isn't in its schema"
}

test "a confirmed field can't be skipped, and nor can a group around it" {
  var matcher = Matcher(schema(`old{street, geo{lat}, city}`), schema(`lat, street, city`))
  matcher.confirm(matcher.pair(["old", "geo", "lat"], ["lat"]))
  proposal = matcher.propose()
  expect matcher.skip(each(0, 2, 3)) fails :taken(Pair { source: 3, target: 0 })
  expect skipped(matcher) == [] and matcher.propose() == proposal
}

test "a confirmed group can have a skipped field, whichever came first" {
  var matcher = without_zip()
  matcher.confirm(matcher.pair(["billing"], ["billing"]))
  matcher.skip(matcher.source().find(["billing", "city"]))
  expect mapping(matcher) == ["billing > billing", "billing.street > billing.street"]
}

test "a skip isn't remembered, but makes a saved confirmation fall" {
  (source, target) = (schema(`Kunde, Ruf-Nr, email`), schema(`name, phone, email`))
  var second = Matcher(source, target, memory: confirmed_in_order(source[..2], target))
  second.skip(1)
  second.skip(2)
  expect leaves(second) == ["Kunde > name (remembered)"]

  third = Matcher(source, target, memory: Memory(second.memory()))
  expect skipped(third) == [] and listed(third) == []
  expect leaves(third) == ["Kunde > name (remembered)", "email > email (clear)"]
  expect reasons(third.propose().unmatched_sources) == ["1 unconvincing"]
}

test "a saved confirmation falls even if it wasn't recalled, and a saved rejection stays" {
  var february = after(january(), [column("Ruf-Nr", ["ann@example.com"]), column("Title")])
  expect listed(february) == ["Kunde > name (missing)", "Ruf-Nr > phone (changed)"]
  february.skip(0)
  february.skip(1)
  expect listed(after(february, [])) == ["Kunde > name (missing)", "Title > job_title (missing)"]
}

test "a saved confirmation outlasts a skip while its target is missing or repeated" {
  stored = january().memory()
  var february = Matcher(respelled(), schema(each(`name`, `phone, Phone`)), memory: Memory(stored))
  february.skip(february.source().find(["ruf_nr"]))
  expect february.memory() == stored
}
