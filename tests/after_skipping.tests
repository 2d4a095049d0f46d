// What a skip does to the other fields.

import colmatch { Matcher }
import ./helpers { leaves, mapping, schema }

// Skips the fields with these labels.
fn skipping(source: Str, target: Str, labels: [Str]) -> Matcher {
  var matcher = Matcher(schema(source), schema(target))
  for label in labels { matcher.skip(matcher.source().find(label.split('.').list())) }
  matcher
}

test "skipped fields don't count against their group" {
  matcher = skipping(`a{city, x1, x2, x3}, b{city, y1}`, `c{city}`, ["a.x1", "a.x2", "a.x3"])
  expect mapping(matcher) == ["a > c", "a.city > c.city"]
}

test "a field whose siblings are all skipped has none to compare" {
  matcher = skipping(`phone, email`, `phone, email`, ["email"])
  expect leaves(matcher) == ["phone > phone (clear)"]
  expect matcher.propose().matches[0].evidence.siblings is none
}
