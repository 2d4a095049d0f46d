// The text that a matcher gives as its memory, and the text that's refused as one.

import colmatch { Matcher, Memory, NotAMemory, Pair }
import ./helpers { column, columns, mapping, schema }
import ./months { january }
import ./trials { Trial }

const nothing_saved = `{"colmatch_memory":[]}`

// Callers have stored text like this, so later versions have to read it.
const januarys_text = `{"colmatch_memory":[`
  + `{"source":{"path":["Kunde"],"formats":["text"]},`
  + `"target":{"path":["name"],"formats":[]},"is_confirmation":true},`
  + `{"source":{"path":["Ruf-Nr"],"formats":["phone"]},`
  + `"target":{"path":["phone"],"formats":[]},"is_confirmation":true},`
  + `{"source":{"path":["Title"],"formats":["text"]},`
  + `"target":{"path":["job_title"],"formats":[]},"is_confirmation":false}]}`

test "a memory holds paths, formats and decisions, and no sample" {
  expect january().memory() == januarys_text
  expect Memory(januarys_text) succeeds
}

test "a memory holds no guess" {
  matcher = Matcher(columns(["email"]), columns(["email"]))
  expect mapping(matcher) == ["email > email"] and matcher.memory() == nothing_saved
}

type Few = Int where 0 <= it <= 3

test "the order of decisions doesn't change the text" (answers: List<(Few, Few, Bool)>) {
  fresh = Matcher(schema(`b, a{b, c}`), schema(`z{y}, y, x`))
  var matcher = copy fresh, replayed = copy fresh
  for (source, target, is_right) in answers {
    pair = Pair { source, target }
    (if is_right { matcher.confirm(pair) } else { matcher.reject(pair) }) catch _ {}
  }

  for (source, target, _) in reverse answers {
    pair = Pair { source, target }
    if matcher.is_confirmed(pair) { replayed.confirm(pair) }
    if matcher.is_rejected(pair) { replayed.reject(pair) }
  }

  expect replayed.memory() == matcher.memory()
}

test "other samples of the same formats give the same text" {
  samples: [Str] =
    each(["ann@x.com", "Ann Lee", "7"][..], ["1200", "N/A", "Oslo", "bo@y.org", "3"][..])
  var matcher = Matcher([column("a", samples)], [column("b", samples)])
  matcher.confirm(matcher.pair(["a"], ["b"]))
  expect matcher.memory()
    == `{"colmatch_memory":[`
      + `{"source":{"path":["a"],"formats":["email","number","text"]},`
      + `"target":{"path":["b"],"formats":["email","number","text"]},"is_confirmation":true}]}`
}

test "a decision isn't saved if either path fits several fields" {
  repeated = schema(each("id, id", "Q1_1, q1.1", `a{id}, A{ID}`))
  var trial = Trial.in_order(repeated, schema("x, y"))
  pair = Pair { source: 1, target: 1 }
  if each(false, true) { trial.confirm_pair(pair) } else { trial.reject_pair(pair) }
  expect trial.memory() == nothing_saved
}

test "a memory that's cut short at either end is refused" {
  for cut in 1..januarys_text.size {
    expect Memory(januarys_text[..cut]) fails NotAMemory {}
    expect Memory(januarys_text[cut..]) fails NotAMemory {}
  }
}

test "text that no matcher would write is refused" {
  text: Text = each(
    "",
    "hello",
    `{}`,
    "[]",
    "null",
    `{"colmatch_memory":null}`,
    januarys_text + januarys_text,
    januarys_text.replace(`,"is_confirmation":false`, ""),
    januarys_text.replace("false", `false,"until":"March"`),
    januarys_text.replace(`"text"`, `"prose"`),
    januarys_text.replace(`["Kunde"]`, "[]"),
    januarys_text.replace("Title", "KUNDE").replace("job_title", "name"),
  )

  expect Memory(text) fails NotAMemory {}
}

test "an editor's spacing does no harm" {
  expect Memory("\u{feff}{januarys_text.replace(",", ",\r\n  ")}\n") succeeds
}
