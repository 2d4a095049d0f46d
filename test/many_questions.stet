// Matches large schemas in which every field has a wrong candidate that looks right, and checks the
// answers. It prints how long each took.

import colmatch { Field }
import random
import ./large { check, columns, word }

fn prefixed(prefix: Str, fields: [Field]) -> List<Field> {
  fields.map(field => Field { name: "{prefix}_{field.name}" })
}

fn main() {
  var rng = random.new(1)

  wide = columns(2000, 5, edit rng).map(field => Field { ..field, name: word(edit rng) })
  traded =
    List.filled_by(wide.size, at => Field { ..wide[at], samples: wide[wide.size - 1 - at].samples })
  check("2,000 columns with another's samples", wide, traded, (_, proposal) => {
    proposal.matches.all(found => found.status is :ambiguous)
  })

  parties =
    List.filled_by(100, _ => Field { name: word(edit rng), children: columns(9, 0, edit rng) })
  addresses = parties.map(party => Field { ..party, name: "{party.name}_address" })
  others = parties.flat_map(party => {
    prefixed(party.name, party.children) + [Field { ..party, name: "{word(edit rng)}_address" }]
  })

  check("900 fields of other parties", addresses, others, (matcher, proposal) => {
    proposal.matches.all(found => {
      matcher.source().fields[found.pair.source].parent is none or found.status is :ambiguous
    })
  })

  twice = parties.flat_map(party => {
    prefixed("{party.name}_{party.name}", party.children) + prefixed(party.name, party.children)
  })

  check("900 names that have their group twice", parties, twice, (matcher, proposal) => {
    proposal.matches.all(found => {
      matcher.source().path(found.pair.source).join("_")
        == matcher.target().label(found.pair.target)
    })
  }, unmatched: 100)

  // Each party's block could move to that of any other, and has room where it is. Its two levels
  // are left over, since the party is flat in the other schema.
  shared = columns(9, 0, edit rng)
  block = shared[..1] + [Field { name: "address", children: shared[1..] }]
  owners = List.filled_by(170, _ => word(edit rng))
  [even, odd] = [0, 1].map(turn => List.filled_by(owners.size, at => {
    level = Field { name: if turn == 0 { "details" } else { "recipient" }, children: block }
    Field { name: owners[at], children: if at % 2 == turn { [level] } else { shared } }
  })) else panic("there are two")

  check("170 parties that keep their fields", even, odd, (matcher, proposal) => {
    proposal.matches.all(found => {
      not matcher.source().fields[found.pair.source].children.is_empty()
        or matcher.source().path(found.pair.source)[0]
          == matcher.target().path(found.pair.target)[0]
    })
  }, unmatched: 170)
}
