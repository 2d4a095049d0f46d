// The README's example of a memory: January's answers fill in February's mapping.

import colmatch { Field, Matcher, Memory }

const wanted: List<Field> = [Field { name: "name" }, Field { name: "phone" }]

fn main() {
  var january = Matcher([Field { name: "Kunde" }, Field { name: "Ruf-Nr" }], wanted)
  january.confirm(january.pair(["Kunde"], ["name"]))
  january.confirm(january.pair(["Ruf-Nr"], ["phone"]))

  // Store this text for the sender, and replace it after each of their imports.
  stored = january.memory()

  incoming: List<Field> = [Field { name: "Anschluss" }, Field { name: "KUNDE" }]
  february = Matcher(incoming, wanted, memory: Memory(stored))
  for found in february.propose().matches {
    from = february.source().label(found.pair.source)
    to = february.target().label(found.pair.target)
    Console.print("{from} -> {to} ({found.status})")
  }

  for left in february.unrecalled() {
    paths = "{left.source.join(".")} -> {left.target.join(".")}"
    Console.print("Not recalled: {paths} ({left.reason})")
  }
}
