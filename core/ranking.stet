// Ranks every pair by where its two fields lie.

import ./clues { Clues }
import ./decisions { Decisions }
import ./layout { Layout }
import ./moves { Moves }
import ./pair_sets { PairSet }
import ./pair_tables { PairTable }
import ./pairing { Pair }
import ./places { Yardstick }
import ./ranks { Rank, footing_of, home_rank, lowest_rank, moved_rank }
import ./sides { Side }
import ./twins { Contest }

pub data Ranking {
  // A move that hangs on a tie ranks as a sure one does.
  ranks: PairTable<Rank>,
  // The pairs that have their rank from a tied move.
  tied: PairSet,
  // The ranks once the ties are broken, if there are any.
  picked: PairTable<Rank>?,
  // The pairs in the rival of a move.
  close: PairSet,
} where tied.rows == ranks.rows and tied.columns == ranks.columns

pub fn Ranking.new(
  layout: Layout,
  contests: [Contest],
  clues: Clues,
  decisions: Decisions,
) -> Ranking {
  found = layout.moves
  ranks = ranks_in(layout, contests, clues)
  tied = tied_pairs(layout, clues, decisions)
  Ranking {
    picked: if found.tied.is_empty() { none } else { picked_ranks(ranks, tied, found, clues) },
    close: PairSet.within(found.rivals, clues),
    ranks,
    tied,
  }
}

fn ranks_in(layout: Layout, contests: [Contest], clues: Clues) -> PairTable<Rank> {
  Layout { sources, targets, .. } = layout
  var ranks = PairTable(clues.names.rows, clues.names.columns, lowest_rank)
  ranks.update((pair, _) => {
    Pair { source, target } = pair
    Rank { footing: footing_of(sources.is_home(source, target), targets.is_home(target, source)) }
  })

  for contest in contests {
    yardstick = Yardstick(layout.seen_from(contest.side), contest.field, :twins)
    for twin in yardstick.misplaced(contest.twins) {
      pair = contest.pair(twin)
      ranks.put(pair, Rank { ..ranks.at(pair), is_well_placed: false })
    }
  }

  for pair in layout.moves.possible().flat_map(move => move.pairs()) { ranks.put(pair, moved_rank) }

  ranks
}

// Returns the pairs of the tied moves, and those that keep a field under one in its home.
fn tied_pairs(layout: Layout, clues: Clues, decisions: Decisions) -> PairSet {
  claim result.is_as_large_as(clues.names)

  Layout { moves: found, sources, targets, .. } = layout
  var tied = PairSet(clues.names.rows, clues.names.columns)
  if not tied.add_all(found.tied.flat_map(move => move.pairs())) { return tied }

  target_followers = followers(:target, found, clues, decisions)
  for source, source_follows in followers(:source, found, clues, decisions) {
    for target, target_follows in target_followers {
      is_tied = source_follows and sources.is_home(source, target)
        or target_follows and targets.is_home(target, source)
      if is_tied { tied.add(Pair { source, target }) }
    }
  }

  tied
}

// Says which fields lie under a tied move, with no confirmed group or sure move in between.
fn followers(side: Side, found: Moves, clues: Clues, decisions: Decisions) -> List<Bool> {
  claim result.size == side.schema(clues).fields.size

  sure = Set.of(found.sure.map(move => side.field(move.groups)))
  tied = Set.of(found.tied.map(move => side.field(move.groups)))
  partners = side.partners(decisions.confirmed)
  var follows = List<Bool>()
  for field in side.schema(clues).fields {
    follows.push(
      field.parent is some(group)
        and partners[group] is none
        and not sure.has(group)
        and (tied.has(group) or follows[group])
    )
  }

  follows
}

// The pairs of the tied moves that weren't picked come last.
fn picked_ranks(
  ranks: PairTable<Rank>,
  tied: PairSet,
  found: Moves,
  clues: Clues,
) -> PairTable<Rank> {
  require ranks.is_as_large_as(clues.names) and tied.is_as_large_as(clues.names)

  picked = PairSet.within(found.picked.map(move => move.groups), clues)
  var order = copy ranks
  order.update((pair, rank) => {
    if not tied.has(pair) { return rank }
    if not picked.has(pair) { return lowest_rank }
    if rank.is_above(home_rank) { home_rank } else { rank }
  })

  for pair in found.picked.flat_map(move => move.pairs()) { order.put(pair, moved_rank) }

  order
}
