// Matches schemas far larger than a wizard meets, in the shapes that cost the most, and checks the
// answers. It prints how long each took.

import colmatch { Field, Matcher, Memory, Pair, Proposal }
import random

pub data WrongAnswer { shape: Text }

pub fn word(edit rng: random.Rng) -> Text {
  var word = ""
  for _ in 0..7 { word.push(u8(Int('a') + rng.below(26))) }
  word
}

pub fn columns(count: Size, samples: Size, edit rng: random.Rng) -> List<Field> {
  List.filled_by(count, _ => Field {
    name: "{word(edit rng)}_{word(edit rng)}",
    samples: List.filled_by(samples, _ => word(edit rng)),
  })
}

fn chain(depth: Size) -> List<Field> {
  var fields = List<Field>()
  for _ in 0..depth { fields = [Field { name: "level", children: fields }] }
  fields
}

pub fn check(
  shape: Str,
  source: [Field],
  target: [Field],
  is_right: fn(Matcher, Proposal) -> Bool,
  unmatched: Size = 0,
) {
  start = Clock.monotonic()
  matcher = Matcher(source, target)
  compared = Clock.monotonic()
  proposal = matcher.propose()
  proposing = Clock.monotonic() - compared
  Console.print("{shape}: new {(compared - start).ms()} ms, propose {proposing.ms()} ms")

  is_complete = proposal.matches.size + unmatched == matcher.source().fields.size
  if not is_complete or not is_right(matcher, proposal) { fail WrongAnswer { shape } }
}

fn has_same_paths(matcher: Matcher, proposal: Proposal) -> Bool {
  proposal.matches.all(found => {
    matcher.source().path(found.pair.source) == matcher.target().path(found.pair.target)
  })
}

// Confirms each field as itself and rejects it as some others, and then recalls all of that.
fn check_memory(shape: Str, fields: [Field], rejections_each: Size) {
  var first = Matcher(fields, fields)
  count = first.source().fields.size
  for source in 0..count {
    first.confirm(Pair { source, target: source })
    for step in 1..=rejections_each {
      first.reject(Pair { source, target: (source + step) % count })
    }
  }

  start = Clock.monotonic()
  text = first.memory()
  saved = Clock.monotonic()
  next = Matcher(fields.reversed(), fields, memory: Memory(text))
  proposal = next.propose()
  recalling = Clock.monotonic() - saved
  Console.print("{shape}: save {(saved - start).ms()} ms, recall and propose {recalling.ms()} ms")

  is_complete = proposal.matches.count(found => found.status is :remembered) == count
    and next.unrecalled().is_empty()
    and next.memory() == text
  if not is_complete or not has_same_paths(next, proposal) { fail WrongAnswer { shape } }
}

fn main() {
  var rng = random.new(1)

  usual = columns(200, 100, edit rng)
  check("200 columns of 100 samples", usual, usual.reversed(), has_same_paths)

  wide = columns(2000, 20, edit rng)
  check("2,000 columns", wide, wide.reversed(), has_same_paths)
  check_memory("100,000 decisions on them", wide, 49)

  groups =
    List.filled_by(100, _ => Field { name: word(edit rng), children: columns(19, 5, edit rng) })
  check("2,000 fields in 100 groups", groups, groups.reversed(), has_same_paths)

  // Every field has 340 twins, in groups that only their names tell apart.
  rates = columns(5, 0, edit rng).flat_map(field => {
    [Field { name: "{field.name} %" }, Field { name: "{field.name} $" }]
  })

  flat = List.filled_by(170, _ => Field { name: word(edit rng), children: rates })
  wrapped = flat.reversed().map(group => {
    Field { ..group, children: [Field { name: "details", children: rates.reversed() }] }
  })

  check("2,000 twins in 170 groups", flat, wrapped, (matcher, proposal) => {
    proposal.matches.all(found => {
      to = matcher.target().path(found.pair.target).filter(name => name != "details")
      matcher.source().path(found.pair.source) == to
    })
  })

  // Each group could have moved to any of the others, and only one field says which.
  shared = columns(9, 0, edit rng)
  moved = List.filled_by(170, _ => Field {
    name: word(edit rng),
    children: shared + columns(1, 0, edit rng),
  })

  inside: List<Field> = [Field { name: "order", children: moved }]
  renamed = moved.reversed().map(group => Field { ..group, name: word(edit rng) })
  beside = [Field { name: "order", children: columns(1, 0, edit rng) }] + renamed
  check("2,000 fields in 170 moved groups", inside, beside, (matcher, proposal) => {
    proposal.matches.all(found => {
      matcher.source().fields[found.pair.source].parent is not some(group)
        or group == 0
        or proposal.matches[group].pair.target == matcher.target().fields[found.pair.target].parent
          and found.status is :clear
    })
  })

  // Nothing says which, so every move ties with every other.
  alike = moved.map(group => Field { ..group, children: shared })
  places = [Field { name: "order", children: columns(1, 0, edit rng) }]
    + renamed.map(group => Field { ..group, children: shared })
  check(
    "170 groups whose moves all tie",
    [Field { name: "order", children: alike }],
    places,
    (matcher, proposal) => {
      proposal.matches.all(found => {
        matcher.source().fields[found.pair.source].parent is not some(group)
          or group == 0
          or proposal.matches[group].pair.target
            == matcher.target().fields[found.pair.target].parent
      })
    },
  )

  // Every field has its bare name beside its fuller one.
  owners = List.filled_by(170, _ => Field { name: word(edit rng), children: shared })
  row = shared + owners.flat_map(group => {
    shared.map(field => Field { name: "{group.name}_{field.name}" })
  })

  check("1,500 fuller names", row, owners + shared, (matcher, proposal) => {
    proposal.matches.all(found => {
      matcher.source().label(found.pair.source)
        == matcher.target().path(found.pair.target).join("_")
    })
  })

  // Every field has its bare name in 100 strangers, and its fuller one in a group of its own.
  strangers = renamed[..100].map(group => Field { ..group, children: shared })
  rows = owners[..100].map(group => Field {
    name: word(edit rng),
    children: shared.map(field => Field { name: "{group.name}_{field.name}" }),
  })

  check("900 fuller names apart", owners[..100], strangers + rows, (matcher, proposal) => {
    proposal.matches.all(found => {
      from = matcher.source().path(found.pair.source)
      from.size == 1
        or matcher.target().fields[found.pair.target].name == from.join("_")
          and found.status is :clear
    })
  })

  // The names spell out groups further out, and each bare name beside them stays free.
  own = List.filled_by(100, _ => Field { name: word(edit rng), children: columns(9, 0, edit rng) })
  levels = own.map(group => Field { ..group, children: [Field { ..group, name: "details" }] })
  both = own.flat_map(group => {
    group.children + group.children.map(field => Field { name: "{group.name}_{field.name}" })
  })

  check("900 names of groups further out", levels, both, (matcher, proposal) => {
    proposal.matches.all(found => {
      from = matcher.source().path(found.pair.source).filter(name => name != "details")
      matcher.target().label(found.pair.target) == from.join("_") and found.status is :ambiguous
    })
  }, unmatched: 200)

  // Each group has a manager with the same fields, who gets none of the group's columns.
  managed = own.map(group => {
    Field { ..group, children: group.children + [Field { ..group, name: "manager" }] }
  })

  named = own.flat_map(group => {
    group.children.map(field => Field { name: "{group.name}_{field.name}" })
  })

  check("900 fields of managers", named, managed, (matcher, proposal) => {
    proposal.matches.all(found => {
      matcher.source().label(found.pair.source)
          == matcher.target().path(found.pair.target).join("_")
        and found.status is :clear
    })
  })

  // With bare columns, nothing says whose they are.
  bare = own.flat_map(group => group.children)
  check("900 bare columns of managers", bare, managed, (matcher, proposal) => {
    proposal.matches.all(found => {
      matcher.source().label(found.pair.source) == matcher.target().fields[found.pair.target].name
        and found.status is :ambiguous
    })
  })

  // Each rate has its very name as an amount, and its abbreviation as a rate.
  stems = columns(1000, 0, edit rng).map(field => copy field.name)
  percentages = stems.map(stem => Field { name: "{stem} %" })
  choices = stems.flat_map(stem => [Field { name: "{stem} $" }, Field { name: "{stem[..12]} %" }])
  check("1,000 abbreviated rates", percentages, choices, (_, proposal) => {
    proposal.matches.all(found => {
      found.pair.target == 2 * found.pair.source + 1 and found.status is :clear
    })
  })

  // Every name starts like every other, and only its numbers tell it apart.
  questions = List.filled_by(2000, at => Field { name: "Question {at / 40}_{at % 40}" })
  check("2,000 numbered questions", questions, questions.reversed(), (matcher, proposal) => {
    has_same_paths(matcher, proposal) and proposal.matches.all(found => found.status is :clear)
  })

  long = columns(10, 100_000, edit rng)
  check("a million samples", long, long.reversed(), has_same_paths)

  check("500 levels", chain(500), chain(500), has_same_paths)
  check_memory("1,000 decisions on them", chain(500), 1)

  same = List.filled(2000, Field { name: "answer", samples: ["yes", "no"] })
  check("2,000 identical columns", same, same, (_, proposal) => {
    proposal.matches.all(
      found => found.pair.source == found.pair.target and found.status is :ambiguous
    )
  })
}
