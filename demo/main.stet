// An import wizard in miniature. It matches a shop's flat export to a nested order, answers one
// question as a user would, and shows the revised proposal.

import colmatch { Evidence, Field, Matcher, Options }
import unicode

const export_columns: List<Field> = [
  Field { name: "Order No", samples: ["SO-10231", "SO-10232"] },
  Field { name: "Placed", samples: ["03/01/2027", "04/01/2027"] },
  Field { name: "Client Name", samples: ["Ann Lee", "Bo Berg"] },
  Field { name: "Contact", samples: ["ann@example.com", "bo@example.org"] },
  Field { name: "Tel 1", samples: ["+47 555 01 001", "+47 555 01 002"] },
  Field { name: "Tel 2", samples: ["+47 555 01 003", ""] },
  Field { name: "Billing Town", samples: ["Oslo", "Bergen"] },
  Field { name: "Ship-to Town", samples: ["Oslo", "Tromsø"] },
  Field { name: "Total Amt", samples: ["129.00", "54.50"] },
  Field { name: "Campaign", samples: ["winter sale", ""] },
]

const address: List<Field> = [Field { name: "city", kind: :text, samples: ["Lund", "Oslo"] }]

const order: List<Field> = [
  Field { name: "order_number", kind: :text, samples: ["SO-00017"] },
  Field { name: "created_at", kind: :timestamp, samples: ["2026-11-05T10:15:00Z"] },
  Field {
    name: "customer",
    kind: :record,
    children: [
      Field { name: "name", kind: :text, samples: ["Eva Holm"] },
      Field { name: "email", kind: :text, samples: ["eva@example.net"] },
      Field { name: "phone", kind: :text, samples: ["+46 555 01 004"] },
    ],
  },
  Field { name: "billing", kind: :record, children: address },
  Field { name: "shipping", kind: :record, children: address },
  Field { name: "total", kind: :decimal, samples: ["18.90"] },
  Field { name: "is_paid", kind: :boolean, samples: ["true"] },
]

// A single column can't fill a whole record.
const options = Options { incompatible: [(:unknown, :record)] }

fn summary(evidence: Evidence) -> Text {
  var text = "name {evidence.name}"
  if evidence.values is some(score) { text.add(", values {score}") }
  if evidence.siblings is some(score) { text.add(", siblings {score}") }
  text
}

fn show(matcher: Matcher) {
  proposal = matcher.propose()
  source = matcher.source()
  target = matcher.target()

  var rows: List<List<Text>> = [["SOURCE", "TARGET", "SCORE", "STATUS", "EVIDENCE"]]
  for found in proposal.matches {
    rows.push([
      source.label(found.pair.source),
      target.label(found.pair.target),
      "{found.score}",
      found.status.name,
      summary(found.evidence),
    ])
  }

  Console.print(unicode.format_table(rows, [:left, :left, :right, :left, :left]).trim_end())
  for found in proposal.matches {
    if found.status is not :ambiguous { continue }
    Console.print("Check {target.label(found.pair.target)}. These are about as likely:")
    for other in found.other_sources + found.other_targets {
      if found.score - other.score > options.margin { continue }
      labels = "{source.label(other.pair.source)} -> {target.label(other.pair.target)}"
      Console.print("  {labels} ({other.score})")
    }
  }

  left_over = proposal.unmatched_sources.map(unmatched => source.label(unmatched.field))
  unfilled = proposal.unmatched_targets.map(unmatched => target.label(unmatched.field))
  Console.print("Not imported: {left_over.join(", ")}")
  Console.print("Not matched: {unfilled.join(", ")}")
}

fn main() {
  var matcher = Matcher(export_columns, order, options)
  show(matcher)

  Console.print("\nThe user confirms that Tel 2 is the customer's phone.\n")
  matcher.confirm(matcher.pair(["Tel 2"], ["customer", "phone"]))
  show(matcher)
}
