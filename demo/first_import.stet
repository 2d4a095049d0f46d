// The README's first example: propose, confirm one pair, and propose again.

import colmatch { Field, Matcher, Options }

fn main() {
  incoming: List<Field> = [
    Field { name: "Surname", samples: ["Lee", "Berg"] },
    Field { name: "Contact", samples: ["ann@example.com"] },
    Field { name: "Tel 1", samples: ["+47 555 01 001"] },
    Field { name: "Tel 2", samples: ["+47 555 01 002"] },
  ]

  customer: List<Field> = [
    Field { name: "last_name", kind: :text },
    Field { name: "email", kind: :text, samples: ["eva@example.net"] },
    Field { name: "phone", kind: :text, samples: ["+46 555 01 004"] },
  ]

  wanted: List<Field> = [Field { name: "customer", kind: :record, children: customer }]
  var matcher = Matcher(incoming, wanted, Options { incompatible: [(:unknown, :record)] })
  show(matcher)

  matcher.confirm(matcher.pair(["Tel 2"], ["customer", "phone"]))
  show(matcher)
}

fn show(matcher: Matcher) {
  for found in matcher.propose().matches {
    from = matcher.source().label(found.pair.source)
    to = matcher.target().label(found.pair.target)

    // Ask the user about an ambiguous match before you import anything by it.
    Console.print("{from} -> {to} ({found.status})")
  }
}
