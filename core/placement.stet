// Decides between twins by where they lie.
//
// The flooding can't be left to do this. What a group passes down fades at each level, and a sample
// or a sibling can outweigh it. So pairs are ranked by their groups, before and apart from any
// score, and precedence.stet holds one that's outranked by a twin below it.

import ./clues { Clues }
import ./counterparts
import ./decisions { Decisions }
import ./groups { Groups }
import ./pairing { Pair }
import ./preferences { Preference }
import ./schema { FieldId }
import ./scores { Grid, Score }
import ./twins { Contest }

pub type Placement {
  pub readonly ranks: Grid,
  // Has a 1 for each pair that's outranked.
  outranked: Grid,
  pub readonly contests: List<Contest>,
  pub readonly preferences: List<Preference>,
  // For a group and an extra level inside its counterpart, how well the two groups correspond.
  pub readonly bridges: Grid,
}

// Staying in the confirmed groups counts for most. A pair has one rank, whichever of its fields is
// asked, so pairs can't outrank each other in a circle.
table rank_of(source_is_home: Bool, target_is_home: Bool, is_misplaced: Bool) -> Score {
  true  | true  | false => top_rank
  true  | true  | true  => 4
  false | false | false => 1
  false | false | true  => 0
  _     | _     | false => 3
  _     | _     | true  => 2
}

pub const top_rank = 5

// How many of a pair's two fields stay in the group that was confirmed for theirs.
pub fn homes_kept(rank: Score) -> Int { rank / 2 }

fn is_well_placed(rank: Score) -> Bool { rank is 1 | 3 | 5 }

pub fn Placement.new(clues: Clues, decisions: Decisions) -> Placement {
  overruled = counterparts.overruled(clues, decisions)
  sources = Groups(:source, clues, decisions, overruled)
  targets = Groups(:target, clues, decisions, overruled)
  var ranks = Grid.filled_by(clues.names.rows, clues.names.columns, (source, target) => {
    rank_of(sources.is_home(source, target), targets.is_home(target, source), false)
  })

  contests = twins.contests(clues, decisions)
  for contest in contests {
    groups = if contest.side is :source { sources } else { targets }
    for twin in groups.misplaced(contest.field, contest.twins) {
      Pair { source, target } = contest.pair(twin)
      rank = rank_of(sources.is_home(source, target), targets.is_home(target, source), true)
      ranks.put(source, target, rank)
    }
  }

  strays = sources.counterparts.strays + targets.counterparts.strays
  Placement {
    outranked: outranked_pairs(ranks, contests, strays),
    bridges: bridges_between(clues, sources, targets),
    ranks,
    contests,
    preferences: sources.preferences + targets.preferences,
  }
}

fn outranked_pairs(ranks: Grid, contests: [Contest], strays: [Pair]) -> Grid {
  var outranked = Grid(ranks.rows, ranks.columns)
  for contest in contests {
    pairs = contest.pairs()
    highest = pairs.map(pair => ranks.at(pair.source, pair.target)).filter(is_well_placed).max()
      else continue
    for pair in pairs {
      if ranks.at(pair.source, pair.target) < highest { outranked.put(pair.source, pair.target, 1) }
    }
  }

  for pair in strays { outranked.put(pair.source, pair.target, 1) }

  outranked
}

// Takes the better of what each side finds.
fn bridges_between(clues: Clues, sources: Groups, targets: Groups) -> Grid {
  var bridges = sources.bridges(targets)
  backward = targets.bridges(sources)
  for target, field in clues.target.fields {
    if field.children.is_empty() { continue }
    for source in 0..bridges.rows {
      bridges.put(source, target, max(bridges.at(source, target), backward.at(target, source)))
    }
  }

  bridges
}

// Whether a pair has a well-placed twin of higher rank, or is a stray pair of groups. A misplaced
// twin doesn't count here, since another field is likely to take it.
pub fn Placement.is_outranked(self, source: FieldId, target: FieldId) -> Bool {
  @outranked.at(source, target) == 1
}
