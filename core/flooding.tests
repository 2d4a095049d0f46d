import ./schema { Field }
import ./sketches { Sketches, fields_of }
import ./synonyms { Synonyms }

fn clues_for(source: [Field], target: [Field]) -> Clues {
  Clues(Schema(source), Schema(target), Synonyms([]))
}

fn undecided(clues: Clues) -> Decisions {
  Decisions(clues.source.kinds(), clues.target.kinds(), [(:date, :boolean)])
}

fn group(name: Str, children: [Str]) -> Field {
  Field { name, children: children.map(child => Field { name: child }) }
}

test "likeness rises from children, and comes down from parents" {
  clues = clues_for([group("a", ["id", "city"])], [group("b", ["id", "city"]), group("c", ["x"])])
  scores = settle(clues, undecided(clues), Hindsight(clues)).scores
  expect scores.at(0, 0) > 400 and scores.at(0, 3) < 150

  twins = clues_for([group("a", ["id"])], [group("a", ["id"]), group("b", ["id"])])
  twin_scores = settle(twins, undecided(twins), Hindsight(twins)).scores
  expect twin_scores.at(1, 1) > twin_scores.at(1, 3) + 50
}

test "likeness crosses between siblings" {
  clues = clues_for(
    [Field { name: "id" }, Field { name: "city" }],
    [group("a", ["id", "city"]), group("b", ["id", "price"])],
  )

  scores = settle(clues, undecided(clues), Hindsight(clues)).scores
  expect scores.at(0, 1) > scores.at(0, 4) + 50
}

// The rest is a plain model, which works out each pair's evidence afresh from the last round.

// The weighted mean of the best score that each of `own` has among `others`.
fn plain_fit(
  own: [FieldId],
  others: [FieldId],
  weight: fn(FieldId) -> Int,
  score: fn(FieldId, FieldId) -> Score,
) -> Int {
  own.sum(a => weight(a) * (others.map(b => score(a, b)).max() else 0)) / own.sum(a => weight(a))
}

fn family(schema: Schema, id: FieldId) -> List<FieldId> {
  List<FieldId>
    .filled_by(schema.fields.size, other => other)
    .filter(other => schema.fields[other].parent == schema.fields[id].parent)
}

fn unskipped(sources: [FieldId], decisions: Decisions) -> List<FieldId> {
  sources.filter(id => not decisions.skipped.has(id))
}

fn plain_pairing(
  clues: Clues,
  decisions: Decisions,
  passed_on: Grid,
  a: [FieldId],
  b: [FieldId],
) -> Score? {
  if a.is_empty() or b.is_empty() { return none }
  forward = plain_fit(
    a,
    b,
    id => if decisions.confirmed.target_of[id] is none {
      1
    } else {
      unskipped(family(clues.source, id), decisions).size
    },
    (source, target) => passed_on.at(source, target),
  )

  backward = plain_fit(
    b,
    a,
    id => if decisions.confirmed.source_of[id] is none { 1 } else { family(clues.target, id).size },
    (target, source) => passed_on.at(source, target),
  )

  (forward + backward) / 2
}

fn plain_evidence(
  clues: Clues,
  decisions: Decisions,
  placement: Placement,
  last: Grid,
  pair: Pair,
) -> Evidence {
  passed_on = Grid.filled_by(last.rows, last.columns, (source, target) => {
    if placement.is_outranked(source, target) { 0 } else { last.at(source, target) }
  })

  a = clues.source.fields[pair.source]
  b = clues.target.fields[pair.target]
  var evidence = Evidence {
    name: clues.names.at(pair.source, pair.target),
    kind: kind_likeness(a.kind, b.kind),
    values: clues.values.at(pair.source, pair.target),
  }

  if a.children.size + b.children.size > 0 {
    evidence.children = plain_pairing(
      clues,
      decisions,
      passed_on,
      unskipped(a.children, decisions),
      b.children,
    ) else 0
  }

  if a.parent is some(x) and b.parent is some(y) {
    bridged = if placement.is_outranked(pair.source, pair.target) {
      0
    } else {
      placement.layout.bridges.at(x, y)
    }

    evidence.parent = max(last.at(x, y), bridged)
  }

  if a.parent is none and b.parent is none { evidence.parent = 1000 }
  sources = unskipped(family(clues.source, pair.source), decisions).filter(id => id != pair.source)
  targets = family(clues.target, pair.target).filter(id => id != pair.target)
  evidence.siblings = plain_pairing(clues, decisions, passed_on, sources, targets)
  evidence
}

// What each pair passes on, once that has settled.
fn plain_flood(clues: Clues, decisions: Decisions, placement: Placement) -> Grid {
  var last = Grid(clues.source.fields.size, clues.target.fields.size)
  loop {
    next = Grid.filled_by(last.rows, last.columns, (source, target) => {
      pair = Pair { source, target }
      if decisions.confirmed.has(pair) { return 1000 }
      if decisions.is_open(pair) {
        plain_evidence(clues, decisions, placement, last, pair).passed_on()
      } else {
        0
      }
    })

    if next == last { return last }
    last = next
  }
}

test "it settles where a plain model does" (
  a: Sketches,
  b: Sketches,
  picks: List<(u8, u8, Bool)>,
  skips: List<u8>,
) {
  clues = clues_for(fields_of(a), fields_of(b))
  var decisions = undecided(clues)
  for (source, target, is_right) in picks.first_items(3) {
    pair = Pair { source: source % 9, target: target % 9 }
    if not decisions.is_open(pair) { continue }
    if is_right { decisions.confirm(pair) } else { decisions.reject(pair) }
  }

  for pick in skips.first_items(each(0, 3)) {
    id: FieldId = pick % 9
    if id < a.size and decisions.confirmed.target_of[id] is none { decisions.skip(Set.of([id])) }
  }

  flood = settle(clues, decisions, Hindsight(clues))
  settled = plain_flood(clues, decisions, flood.placement)
  for source in 0..a.size {
    for target in 0..b.size {
      pair = Pair { source, target }
      if decisions.skips(pair) {
        expect flood.scores.at(source, target) == 0
        continue
      }

      expected = plain_evidence(clues, decisions, flood.placement, settled, pair)
      score = if decisions.is_open(pair) { expected.score() } else { settled.at(source, target) }
      expect flood.evidence(clues, pair) == expected and flood.scores.at(source, target) == score
    }
  }
}
