// Skips half the fields of large schemas, and checks the answers. It prints how long each took.

import colmatch { Field, Matcher }
import random
import ./large { WrongAnswer, columns, word }

// Skips every other plain field, and expects all the rest of those to be matched still.
fn check_skips(shape: Str, source: [Field], target: [Field]) {
  var matcher = Matcher(source, target)
  plain = List<Size>
    .filled_by(matcher.source().fields.size, id => id)
    .filter(id => matcher.source().fields[id].children.is_empty())

  start = Clock.monotonic()
  for at in 0..plain.size by 2 { matcher.skip(plain[at]) }
  skipped = Clock.monotonic()
  proposal = matcher.propose()
  proposing = Clock.monotonic() - skipped
  Console.print("{shape}: skip {(skipped - start).ms()} ms, propose {proposing.ms()} ms")

  reasons = Map.of(proposal.unmatched_sources, left => (left.field, left.reason))
  for at, id in plain {
    is_right = if at % 2 == 0 { reasons.get(id) is some(:skipped) } else { not reasons.has(id) }
    if not is_right { fail WrongAnswer { shape } }
  }
}

fn main() {
  var rng = random.new(1)

  wide = columns(2000, 20, edit rng)
  check_skips("2,000 columns", wide, wide.reversed())

  // Moves are looked for twice, with the skipped fields and without them.
  shared = columns(9, 0, edit rng)
  moved = List.filled_by(170, _ => Field {
    name: word(edit rng),
    children: shared + columns(1, 0, edit rng),
  })

  inside: List<Field> = [Field { name: "order", children: moved }]
  renamed = moved.reversed().map(group => Field { ..group, name: word(edit rng) })
  beside = [Field { name: "order", children: columns(1, 0, edit rng) }] + renamed
  check_skips("2,000 fields in 170 moved groups", inside, beside)
}
