test "perfect evidence gets the full score, and good relatives alone get nothing" {
  expect Evidence { name: 1000, kind: 1000, values: 1000, parent: 1000 }.score() == 1000
  expect Evidence { name: 0, kind: 1000, values: 0, parent: 1000, siblings: 1000 }.score() == 0
}

test "samples that agree beat no samples, which beat samples that disagree" {
  named = Evidence { name: 1000, kind: 1000 }
  expect Evidence { ..named, values: 350 }.score() > named.score()
  expect named.score() > Evidence { ..named, values: 0 }.score()
}

test "kinds suit each other the same from either side, and suit themselves best" {
  a = each(Kind.all)
  b = each(Kind.all)
  expect kind_likeness(a, b) == kind_likeness(b, a)
  expect kind_likeness(a, b) <= kind_likeness(a, a)
}

fn raised(part: Score?, floor: Score) -> Score? { max(try part, floor) }

test "better evidence never lowers a score" (evidence: Evidence, floor: Score) {
  better = each(
    Evidence { ..evidence, name: max(evidence.name, floor) },
    Evidence { ..evidence, kind: max(evidence.kind, floor) },
    Evidence { ..evidence, values: raised(evidence.values, floor) },
    Evidence { ..evidence, children: raised(evidence.children, floor) },
    Evidence { ..evidence, parent: raised(evidence.parent, floor) },
    Evidence { ..evidence, siblings: raised(evidence.siblings, floor) },
    Evidence { ..evidence, ceiling: raised(evidence.ceiling, floor) },
  )

  expect better.score() >= evidence.score() and better.passed_on() >= evidence.passed_on()
}
