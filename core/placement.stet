// Decides between twins by where they lie.
//
// The flooding can't be left to do this. What a group passes down fades at each level, and a sample
// or a sibling can outweigh it. So pairs are ranked by their groups, before and apart from any
// score, and precedence.stet holds one that's outranked by a twin below it.

import ./bids
import ./clues { Clues }
import ./counterparts { Counterparts }
import ./decisions { Decisions }
import ./groups { Groups }
import ./hindsight { Hindsight }
import ./leads { Lead }
import ./meanings
import ./moves { Move, Moves }
import ./pair_sets { PairSet }
import ./pair_tables { PairTable }
import ./pairing { Pair }
import ./preferences { Preference }
import ./ranks { Rank, footing_of, home_rank, lowest_rank, moved_rank }
import ./schema { FieldId }
import ./scores { Grid, Score }
import ./sides { Side }
import ./twins { Contest }

pub type Placement {
  pub readonly ranks: PairTable<Rank>,
  // Why each pair is outranked, if it is.
  setbacks: PairTable<Setback?>,
  // The pairs whose name means another field.
  pub readonly barred: Set<Pair>,
  pub readonly contests: List<Contest>,
  pub readonly preferences: List<Preference>,
  pub readonly leads: List<Lead>,
  // For a pair with a free bare name, the one that wins over it only by a group further out.
  pub readonly doubts: Map<Pair, Pair>,
  // The same for a pair with a free field further out, and the one with its namesake further in.
  pub readonly outer_doubts: Map<Pair, Pair>,
  // The moves that are sure, and those that hang on a tie. Both kinds rank as moves.
  pub readonly moves: List<Move>,
  pub readonly tied_moves: List<Move>,
  // The pairs that have their rank from a tied move.
  tied: PairSet,
  // The ranks once the ties are broken, if there are any.
  picked_ranks: PairTable<Rank>?,
  // The pairs in the rival of a move.
  close: PairSet,
  // For a group and an extra level inside its counterpart, how well the two groups correspond.
  pub readonly bridges: Grid,
  sources: Groups,
  targets: Groups,
}

// Why a pair does nothing for its parents and siblings.
type Setback =
  // It has a well-placed twin of higher rank, or it's a stray pair of groups. A misplaced twin
  // doesn't count, since another field is likely to take it.
  | worse_place
  // It only loses to a preferred name, other than that of a group further out.
  | worse_name
  // Its name means another field.
  | barred

pub fn Placement.new(clues: Clues, decided: Decisions, hindsight: Hindsight) -> Placement {
  from clues

  // A barred pair won't be proposed, so no rule may hold another back for its sake.
  barred = meanings.barred(clues, decided)
  decisions = decided.without(barred)

  overruled = overruled_groups(clues, decisions)
  var forward = Counterparts(:source, clues, decisions, overruled)
  var backward = Counterparts(:target, clues, decisions, overruled)

  // These ignore moves, so a field that has no room in its group's new place can still stay behind.
  bridges = bridges_between(clues, forward, backward)

  found = moves.choose(bids.find(clues, decisions, forward, backward), clues, decisions)
  possible = found.sure + found.tied
  moved = Set.of(possible.map(move => move.groups))
  if not moved.is_empty() {
    forward = Counterparts(:source, clues, decisions, overruled, moved)
    backward = Counterparts(:target, clues, decisions, overruled, moved)
  }

  sources = Groups(:source, clues, decisions, forward, backward, moved, hindsight.leads)
  targets = Groups(:target, clues, decisions, backward, forward, moved, hindsight.leads)
  var ranks = PairTable(clues.names.rows, clues.names.columns, lowest_rank)
  ranks.update((pair, _) => {
    Pair { source, target } = pair
    Rank { footing: footing_of(sources.is_home(source, target), targets.is_home(target, source)) }
  })

  contests = twins.contests(clues, decisions)
  for contest in contests {
    groups = if contest.side is :source { sources } else { targets }
    for twin in groups.misplaced(contest.field, contest.twins) {
      pair = contest.pair(twin)
      ranks.put(pair, Rank { ..ranks.at(pair), is_well_placed: false })
    }
  }

  for pair in possible.flat_map(move => move.pairs()) { ranks.put(pair, moved_rank) }

  strays = sources.counterparts.strays + targets.counterparts.strays
  tied = tied_pairs(found, sources, targets, clues, decisions)
  close = pairs_within(found.rivals, clues)
  preferences = sources.preferences + targets.preferences

  var setbacks = setbacks_by_place(contests, strays, ranks, tied, close)
  for preference in preferences {
    if preference.is_further_out or hindsight.has_lost(preference) { continue }
    for pair in preference.pairs(preference.barer) {
      if setbacks.at(pair) is none { setbacks.put(pair, :worse_name) }
    }
  }

  // If it's in doubt which of two groups is meant, so are the matches of their fields.
  doubted =
    hindsight.doubts.keys().filter(pair => not clues.source.fields[pair.source].children.is_empty())
  if not doubted.is_empty() {
    in_doubt = pairs_within(doubted, clues)
    setbacks.update((pair, setback) => if in_doubt.has(pair) { none } else { setback })
  }

  for pair in barred { setbacks.put(pair, :barred) }

  Placement {
    setbacks,
    barred,
    bridges,
    picked_ranks: if found.tied.is_empty() {
      none
    } else {
      picked_ranks(ranks, tied, found, clues)
    },
    moves: found.sure,
    tied_moves: found.tied,
    tied,
    close,
    ranks,
    contests,
    preferences,
    leads: hindsight.leads,
    doubts: hindsight.doubts,
    outer_doubts: hindsight.outer_doubts,
    sources,
    targets,
  }
}

// Returns the pairs of groups that were overruled, other than by fields that have moved out of
// them.
fn overruled_groups(clues: Clues, decisions: Decisions) -> Set<Pair> {
  if counterparts.overruled(clues, decisions).is_empty() { return Set() }
  forward = Counterparts(:source, clues, decisions, Set())
  backward = Counterparts(:target, clues, decisions, Set())
  leaving = bids.find(clues, decisions, forward, backward).filter(bid => bid.reason is :moved_out)
  counterparts.overruled(clues, decisions, Set.of(leaving.map(bid => bid.groups)))
}

// Returns these pairs of groups, and the pairs of the fields under them.
fn pairs_within(groups: [Pair], clues: Clues) -> PairSet {
  claim result.is_as_large_as(clues.names)

  var within = PairSet(clues.names.rows, clues.names.columns)
  if not within.add_all(groups) { return within }
  for source, a in clues.source.fields {
    for target, b in clues.target.fields {
      is_within = a.parent is some(x) and within.has(Pair { source: x, target })
        or b.parent is some(y) and within.has(Pair { source, target: y })
      if is_within { within.add(Pair { source, target }) }
    }
  }

  within
}

// Returns the pairs of the tied moves, and those that keep a field under one in its home.
fn tied_pairs(
  found: Moves,
  sources: Groups,
  targets: Groups,
  clues: Clues,
  decisions: Decisions,
) -> PairSet {
  claim result.is_as_large_as(clues.names)

  var tied = PairSet(clues.names.rows, clues.names.columns)
  if not tied.add_all(found.tied.flat_map(move => move.pairs())) { return tied }

  target_followers = followers(:target, found, clues, decisions)
  for source, source_follows in followers(:source, found, clues, decisions) {
    for target, target_follows in target_followers {
      is_tied = source_follows and sources.is_home(source, target)
        or target_follows and targets.is_home(target, source)
      if is_tied { tied.add(Pair { source, target }) }
    }
  }

  tied
}

// Says which fields lie under a tied move, with no confirmed group or sure move in between.
fn followers(side: Side, found: Moves, clues: Clues, decisions: Decisions) -> List<Bool> {
  claim result.size == side.schema(clues).fields.size

  sure = Set.of(found.sure.map(move => side.field(move.groups)))
  tied = Set.of(found.tied.map(move => side.field(move.groups)))
  partners = side.partners(decisions.confirmed)
  var follows = List<Bool>()
  for field in side.schema(clues).fields {
    follows.push(
      field.parent is some(group)
        and partners[group] is none
        and not sure.has(group)
        and (tied.has(group) or follows[group])
    )
  }

  follows
}

// The pairs of the tied moves that weren't picked come last.
fn picked_ranks(
  ranks: PairTable<Rank>,
  tied: PairSet,
  found: Moves,
  clues: Clues,
) -> PairTable<Rank> {
  require ranks.is_as_large_as(clues.names) and tied.is_as_large_as(clues.names)

  picked = pairs_within(found.picked.map(move => move.groups), clues)
  var order = copy ranks
  order.update((pair, rank) => {
    if not tied.has(pair) { return rank }
    if not picked.has(pair) { return lowest_rank }
    if rank.is_above(home_rank) { home_rank } else { rank }
  })

  for pair in found.picked.flat_map(move => move.pairs()) { order.put(pair, moved_rank) }

  order
}

// A tied move may not happen, so it outranks nothing. And the flooding takes a move and its close
// rivals for equals, so that the scores say how close they are.
fn setbacks_by_place(
  contests: [Contest],
  strays: [Pair],
  ranks: PairTable<Rank>,
  tied: PairSet,
  close: PairSet,
) -> PairTable<Setback?> {
  require tied.rows == ranks.rows and tied.columns == ranks.columns
  claim result.rows == ranks.rows and result.columns == ranks.columns

  var setbacks = PairTable<Setback?>(ranks.rows, ranks.columns, none)
  for contest in contests {
    pairs = contest.pairs()
    highest = pairs
        .filter(pair => not tied.has(pair))
        .map(pair => ranks.at(pair))
        .filter(rank => rank.is_well_placed)
        .max_by(rank => rank.position())
      else continue
    for pair in pairs {
      if highest.is_above(ranks.at(pair)) and not close.has(pair) {
        setbacks.put(pair, :worse_place)
      }
    }
  }

  for pair in strays {
    if not close.has(pair) { setbacks.put(pair, :worse_place) }
  }

  setbacks
}

// Takes the better of what each side finds.
fn bridges_between(clues: Clues, sources: Counterparts, targets: Counterparts) -> Grid {
  require sources.fits(:source, clues) and targets.fits(:target, clues)

  var bridges = sources.bridges(:source, clues, targets)
  backward = targets.bridges(:target, clues, sources)
  for target, field in clues.target.fields {
    if field.children.is_empty() { continue }
    for source in 0..bridges.rows {
      bridges.put(source, target, max(bridges.at(source, target), backward.at(target, source)))
    }
  }

  bridges
}

// Whether a pair has any setback.
pub fn Placement.is_outranked(self, source: FieldId, target: FieldId) -> Bool {
  @setbacks.at(Pair { source, target }) is not none
}

// Whether only a preferred name outranks a pair.
pub fn Placement.is_outranked_by_name(self, pair: Pair) -> Bool {
  @setbacks.at(pair) == :worse_name
}

// Whether the rules for groups prefer one of a field's candidates to another.
pub fn Placement.prefers(self, side: Side, field: FieldId, one: FieldId, other: FieldId) -> Bool {
  groups = if side is :source { @sources } else { @targets }
  groups.place(field, one).standing > groups.place(field, other).standing
}

// Whether a pair lies in two groups that a move was only just chosen over.
pub fn Placement.is_close(self, pair: Pair) -> Bool { @close.has(pair) }

// Whether a pair's rank depends on a move that hangs on a tie.
pub fn Placement.is_tied(self, pair: Pair) -> Bool { @tied.has(pair) }

// A pair's rank once ties between moves are broken. That depends on the order of the fields, so it
// may only decide between equal scores.
pub fn Placement.picked_rank(self, pair: Pair) -> Rank {
  ranks = @picked_ranks else return @ranks.at(pair)
  ranks.at(pair)
}

// For claims, these answer for any pair.

pub spec fn Placement.counts_as_tied(self, pair: Pair) -> Bool { @tied.includes(pair) }

pub spec fn Placement.counts_as_close(self, pair: Pair) -> Bool { @close.includes(pair) }
