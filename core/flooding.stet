// Lets likeness spread between parents, children and siblings until it settles.
//
// This is similarity flooding (Melnik, Garcia-Molina and Rahm, 2002) with two changes. A field
// passes on only its best score, so that a large family doesn't drown one good match. And scores
// aren't normalized, so that they can be held to a threshold. They start at 0, and since better
// evidence never lowers a score, each round can only raise them. The first round that raises none
// is the last.

import ./clues { Clues }
import ./decisions { Decisions }
import ./evidence { Evidence, kind_likeness }
import ./hindsight { Hindsight }
import ./pairing { Pair }
import ./placement { Placement }
import ./schema { FieldId, Schema }
import ./scores { Best, Grid, Score, full }

// The score of every pair, and what its children and siblings last passed to it.
pub type Flood {
  pub readonly scores: Grid,
  // The scores before a doubt raises any. These are what relatives go by.
  earned: Grid,
  children: Grid,
  siblings: Grid,
  // Whether each source field has a sibling to compare, which a skipped one isn't.
  source_has_siblings: List<Bool>,
  pub readonly placement: Placement,
}

// A confirmed pair is held at the full score, and one that's been ruled out at 0.
pub fn settle(clues: Clues, decisions: Decisions, hindsight: Hindsight) -> Flood {
  from clues

  blank = Grid(clues.source.fields.size, clues.target.fields.size)
  placement = Placement(clues, decisions, hindsight)
  source_families = families_of(clues.source, decisions.confirmed.target_of, decisions.skipped)
  target_families = families_of(clues.target, decisions.confirmed.source_of)
  var flood = Flood {
    scores: blank,
    earned: blank,
    children: blank,
    siblings: blank,
    source_has_siblings: have_siblings(source_families, blank.rows),
    placement,
  }

  var open_targets = List.filled(blank.rows, List<FieldId>())
  for source, partner in decisions.confirmed.target_of {
    if partner is some(target) { flood.earned.put(source, target, full) }
    for target in 0..blank.columns {
      if decisions.is_open(Pair { source, target }) { open_targets[source].push(target) }
    }
  }

  loop {
    decreases full * blank.rows * blank.columns - flood.earned.total()

    for sources in source_families {
      for targets in target_families { flood.spread(sources, targets) }
    }

    if not flood.raise_scores(clues, open_targets) { break }
  }

  flood.score_blanks(clues, open_targets)

  // This comes last, since a doubt is no reason to match a pair's relatives.
  flood.scores = flood.earned
  for Pair { source, target }, floor in hindsight.floors {
    flood.scores.put(source, target, max(flood.scores.at(source, target), floor))
  }

  flood
}

pub fn Flood.evidence(self, clues: Clues, pair: Pair) -> Evidence {
  source = clues.source.fields[pair.source]
  target = clues.target.fields[pair.target]
  has_children = not source.children.is_empty() or not target.children.is_empty()
  has_siblings = @source_has_siblings[pair.source] and clues.target.has_siblings(pair.target)
  Evidence {
    name: clues.names.at(pair.source, pair.target),
    kind: kind_likeness(source.kind, target.kind),
    values: clues.values.at(pair.source, pair.target),
    children: if has_children { @children.at(pair.source, pair.target) } else { none },
    parent: match (source.parent, target.parent) {
      (some(a), some(b)) => @parent_score(pair, a, b)
      // The two schemas are known to correspond, as if they'd been confirmed.
      (none, none) => full
      else => none
    },
    siblings: if has_siblings { @siblings.at(pair.source, pair.target) } else { none },
  }
}

// The score that a doubt has raised a pair to, if one has.
pub fn Flood.floor(self, pair: Pair) -> Score? {
  score = @scores.at(pair.source, pair.target)
  if score > @earned.at(pair.source, pair.target) { score } else { none }
}

// A field in an extra level counts as lying in the group around that, unless it has a better twin.
fn Flood.parent_score(self, pair: Pair, source_parent: FieldId, target_parent: FieldId) -> Score {
  direct = @earned.at(source_parent, target_parent)
  bridged = @placement.layout.bridges.at(source_parent, target_parent)
  if bridged > direct and not @placement.is_outranked(pair.source, pair.target) {
    bridged
  } else {
    direct
  }
}

// Returns whether any score rose.
fn Flood.raise_scores(edit self, clues: Clues, open_targets: [List<FieldId>]) -> Bool {
  claim if result { @earned.total() > (old @earned).total() }

  var has_risen = false
  for source, targets in open_targets {
    for target in targets {
      score = @evidence(clues, Pair { source, target }).passed_on()
      if score > @earned.at(source, target) {
        @earned.put(source, target, score)
        has_risen = true
      }
    }
  }

  has_risen
}

// Until now, a blank pair has had what it passes on in place of its score.
fn Flood.score_blanks(edit self, clues: Clues, open_targets: [List<FieldId>]) {
  for source, targets in open_targets {
    for target in targets {
      if clues.values.at(source, target) is not none { continue }
      found = @evidence(clues, Pair { source, target })
      if found.is_blank() { @earned.put(source, target, found.score()) }
    }
  }
}

// The children of one field, or the fields of the top level.
type Family { parent: FieldId?, members: List<FieldId>, weights: List<Int> }

// A confirmed field weighs as much as its whole family otherwise would, so that one confirmation
// can settle where its siblings go. A skipped one is in no family, so it can't count against its
// own.
fn families_of(
  schema: Schema,
  partners: [FieldId?],
  skipped: Set<FieldId> = Set(),
) -> List<Family> {
  var families: List<Family> = [Family { parent: none, members: schema.top_level, weights: [] }]
  for id, field in schema.fields {
    families.push(Family { parent: id, members: field.children, weights: [] })
  }

  for edit family in families { family.members.retain(id => not skipped.has(id)) }
  families.retain(family => not family.members.is_empty())
  for edit family in families {
    family.weights =
      family.members.map(id => if partners[id] is none { 1 } else { family.members.size })
  }

  families
}

fn have_siblings(families: [Family], field_count: Size) -> List<Bool> {
  var found = List.filled(field_count, false)
  for family in families {
    for id in family.members { found[id] = family.members.size > 1 }
  }

  found
}

// Works out how well two families pair up, for their parents, and how well they would without each
// pair of their members, for that pair. Each is the mean of the view from either side.
fn Flood.spread(edit self, sources: Family, targets: Family) {
  var source_bests = List.filled(sources.members.size, Best {})
  var target_bests = List.filled(targets.members.size, Best {})
  for row, source in sources.members {
    for column, target in targets.members {
      // Otherwise two groups would look alike for the sake of fields that belong elsewhere.
      if @placement.is_outranked(source, target) { continue }
      score = @earned.at(source, target)
      source_bests[row].offer(score, column)
      target_bests[column].offer(score, row)
    }
  }

  forward = Fit(source_bests, sources.weights, targets.members.size)
  backward = Fit(target_bests, targets.weights, sources.members.size)
  if (sources.parent, targets.parent) is (some(source), some(target)) {
    @children.put(source, target, (forward.mean() + backward.mean()) / 2)
  }

  if sources.members.size == 1 or targets.members.size == 1 { return }
  for row, source in sources.members {
    for column, target in targets.members {
      both = forward.mean_without(row, column) + backward.mean_without(column, row)
      @siblings.put(source, target, both / 2)
    }
  }
}

// How well the members of one family are matched in another.
type Fit {
  bests: [Best],
  weights: [Int],
  total: Int = 0,
  total_weight: Int = 0,
  // What the total would lose without each member of the other family.
  losses: List<Int>,
} where weights.size == bests.size

fn Fit.new(bests: [Best], weights: [Int], other_count: Size) -> Fit {
  var fit = Fit { bests, weights, losses: List.filled(other_count, 0) }
  for member, best in bests {
    fit.total += weights[member] * best.score
    fit.total_weight += weights[member]
    fit.losses[best.at] += weights[member] * (best.score - best.second)
  }

  fit
}

fn Fit.mean(self) -> Score { @total / @total_weight }

// The mean if one member of each family were taken away.
fn Fit.mean_without(self, member: Size, other: Size) -> Score {
  best = @bests[member]
  own = @weights[member] * if best.at == other { best.second } else { best.score }
  (@total - @losses[other] - own) / (@total_weight - @weights[member])
}
