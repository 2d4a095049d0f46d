// A whole group that's there again further out.

import colmatch { Evidence, Field, Matcher, Options }
import ../core/sketches { Sketches, fields_of }
import ./helpers { Cutoffs, columns, evidence_for, leaves, record, schema, wrapped }
import ./trials { Trial }

const user = `user{geo{lat, lng}, address{geo{lat, lng}, street, city}}`
const user_row = `geo{lat, lng}, street, city`

test "raising the outer group doesn't change the evidence of its fields" {
  matcher = Matcher(schema(user), schema(user_row), Options { runners_up: 99 })
  proposal = matcher.propose()
  group = evidence_for(proposal, matcher.pair(["user", "geo"], ["geo"]))
  field = evidence_for(proposal, matcher.pair(["user", "geo", "lat"], ["geo", "lat"]))
  expect group.floor is not none
  expect field.parent == Evidence { ..group, floor: none }.score()

  for found in proposal.matches {
    expect found.other_sources.all(other => other.score == other.evidence.score())
  }
}

test "the address's position isn't imported as the user's without asking" {
  // With no margin the two groups tie, and the one that comes first is proposed.
  (margin, group) = each((50, "user.address.geo"), (1, "user.address.geo"), (0, "user.geo"))
  expected: List<Text> = [
    "{group}.lat > geo.lat (ambiguous)",
    "{group}.lng > geo.lng (ambiguous)",
    "user.address.street > street (clear)",
    "user.address.city > city (clear)",
  ]

  trial = Trial.in_order(schema(user), schema(user_row), Options { margin })
  expect trial.leaves() == expected.sorted()
}

test "an answer about the group ends the doubt about its fields" {
  var matcher = Matcher(schema(user), schema(user_row))
  outer = matcher.pair(["user", "geo"], ["geo"])
  is_outer = each(false, true)
  if is_outer { matcher.confirm(outer) } else { matcher.reject(outer) }

  group = if is_outer { "user.geo" } else { "user.address.geo" }
  expect leaves(matcher)[..2] == ["lat", "lng"].map(name => "{group}.{name} > geo.{name} (clear)")
}

test "a field of the group is clear if the outer one is rejected for its name" {
  var matcher = Matcher(schema(user), schema(user_row))
  matcher.reject(matcher.pair(["user", "geo", "lat"], ["geo", "lat"]))
  expect leaves(matcher)[0] == "user.address.geo.lat > geo.lat (clear)"
}

// The rest draws whole families of such schemas.

// A group of any fields, which is there again inside an address. The other schema has it once,
// beside the address's other fields.
type Repeat { fields: Sketches, is_in_user: Bool, is_in_row: Bool, is_renamed: Bool }

fn Repeat.trial(self, options: Options) -> Trial {
  contents: List<Field> = columns(["lat"]) + fields_of(@fields)
  neighbors = columns(["street", "zip"])
  group = record("geo", contents)
  twice = wrapped(if @is_in_user { ["user"] } else { [] }, [
    group,
    record("address", [group] + neighbors),
  ])

  partner = record(if @is_renamed { "position" } else { "geo" }, contents)
  once = wrapped(if @is_in_row { ["row"] } else { [] }, [partner] + neighbors)
  Trial.in_order(twice, once, options)
}

test "every candidate's evidence adds up to its score" (drawn: Repeat, cutoffs: Cutoffs) {
  options = each(Options { runners_up: 999 }, cutoffs.options())
  proposal = drawn.trial(options).propose()
  others = proposal.matches.flat_map(found => found.other_targets)
    + proposal.unmatched_sources.flat_map(left => left.nearest)

  expect proposal.matches.all(found => found.score == found.evidence.score())
  expect others.all(other => other.score == other.evidence.score())
}

test "no field is clear while it's in doubt whose group is meant" (
  drawn: Repeat,
  cutoffs: Cutoffs,
) {
  trial = drawn.trial(each(Options {}, cutoffs.options()))
  user_path: List<Str> = if drawn.is_in_user { ["user"] } else { [] }
  outer = trial.a().find(user_path + ["geo"])
  inner = trial.a().find(user_path + ["address", "geo"])

  matches = trial.propose().matches
  statuses = Map.of(matches, found => (Int(found.pair.source), found.status))
  if statuses.get(inner) != :ambiguous or statuses.has(outer) { return }

  // The two groups number their fields alike.
  for offset in 1..inner - outer - 1 {
    expect statuses.get(inner + offset) != :clear or statuses.has(outer + offset)
  }
}
