// Says which of two pairs goes first if their scores are equal, as they may be at 0.

import ./clues { Clues }
import ./names
import ./pairing { Pair }
import ./placement { Placement }
import ./ranks { Rank }
import ./scores { Grid, Score, full }

// Returns a number for each pair, and the higher goes first. A preferred name goes before those
// that it beats in any case. With no margin, a rival is raised level with a match that's in
// question, so those come first of all.
pub fn find(clues: Clues, placement: Placement, in_question: [Pair]) -> Grid {
  hints = hints_in(clues)
  var order = Grid.filled_by(hints.rows, hints.columns, (source, target) => {
    pair = Pair { source, target }
    weigh(placement.picked_rank(pair), clues.has_same_signs(pair), hints.at(source, target))
  })

  for preference in placement.layout.preferences {
    last = preference.pairs(preference.losers).map(pair => order.at(pair.source, pair.target)).max()
      else continue
    for Pair { source, target } in preference.pairs(preference.winners) {
      order.put(source, target, max(order.at(source, target), min(last + 1, full)))
    }
  }

  for pair in in_question { order.put(pair.source, pair.target, full) }

  order
}

// A hint is rounded down to one of this many steps, so that all three criteria fit in a score.
const hint_steps = 50

// Each criterion weighs more than those after it can add up to.
const signs_weight = hint_steps
const rank_weight = signs_weight + hint_steps

// The rank counts first, then the signs, and then a hint in the names of the groups.
fn weigh(rank: Rank, has_same_signs: Bool, hint: Score) -> Score {
  signs = if has_same_signs { signs_weight } else { 0 }
  rank_weight * rank.position() + signs + hint_steps * hint / names.agreeing
}

// For each pair, the best likeness of name among its groups that falls short of agreeing, as that
// of "billing_info" and "billing_details" does. A field that's a group counts as one of its own.
fn hints_in(clues: Clues) -> Grid {
  var hints = Grid(clues.names.rows, clues.names.columns)
  for source, a in clues.source.fields {
    if a.parent is none and a.children.is_empty() { continue }
    for target, b in clues.target.fields {
      name = clues.names.at(source, target)
      are_groups = not a.children.is_empty() and not b.children.is_empty()
      var hint = if are_groups and name < names.agreeing { name } else { 0 }
      if a.parent is some(parent) { hint = max(hint, hints.at(parent, target)) }
      if b.parent is some(parent) { hint = max(hint, hints.at(source, parent)) }
      hints.put(source, target, hint)
    }
  }

  hints
}
