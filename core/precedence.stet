// Holds a pair below the rivals that take precedence over it: a fuller name beside it, a field in
// the place that its group has moved to, or a twin with a better group or signs. A pair with no
// such rival keeps its score, so none of these can stop a match that has no better one.

part precedence_rules

import ./clues { Clues }
import ./evidence { Evidence }
import ./flooding { Best, Flood }
import ./moves { Move }
import ./names
import ./pairing { Pair }
import ./placement { home_rank, homes_kept }
import ./preferences { Preference }
import ./schema { FieldId }
import ./scores { Grid, Score, full }
import ./sides { End, Side, ends }
import ./twins { Contest }

// Returns the flood's scores, with each pair below those rivals, or at 0. It's lowered no further
// than it has to be, so it can still be a field's second choice.
pub fn hold_back(clues: Clues, flood: Flood, threshold: Score, margin: Score) -> Grid {
  claim result.lowers(flood.scores)
  claim is_held_back(clues, flood, threshold, margin, result)

  var holding = Holding { clues, flood, threshold, margin, scores: flood.scores }
  holding.by_fuller_names()

  // Each rule can lower a pair that another holds something below.
  loop {
    decreases holding.scores.total()

    holding.by_twins()
    before = copy holding.scores
    holding.by_moves()
    holding.by_ties()
    holding.by_fuller_names()
    if holding.scores == before { return before }
  }
}

// Returns which of two pairs goes first if their scores are equal, as they may be at 0. That's by
// rank, then by signs, and then by a hint in the names of their groups. A fuller name goes before
// the bare one in any case.
pub fn tie_breaks(clues: Clues, flood: Flood) -> Grid {
  hints = hints_in(clues)
  var order = Grid.filled_by(hints.rows, hints.columns, (source, target) => {
    pair = Pair { source, target }
    signs = if clues.has_same_signs(pair) { 50 } else { 0 }
    100 * flood.placement.picked_rank(pair) + signs + 50 * hints.at(source, target) / names.agreeing
  })

  for preference in flood.placement.preferences {
    last = preference.pairs(preference.barer).map(pair => order.at(pair.source, pair.target)).max()
      else continue
    for pair in preference.pairs(preference.fuller) {
      order.put(
        pair.source,
        pair.target,
        max(order.at(pair.source, pair.target), min(last + 1, full)),
      )
    }
  }

  order
}

// For each pair, the best likeness of name among its groups that falls short of agreeing, as that
// of "billing_info" and "billing_details" does. A field that's a group counts as one of its own.
fn hints_in(clues: Clues) -> Grid {
  var hints = Grid(clues.names.rows, clues.names.columns)
  for source, a in clues.source.fields {
    if a.parent is none and a.children.is_empty() { continue }
    for target, b in clues.target.fields {
      name = clues.names.at(source, target)
      are_groups = not a.children.is_empty() and not b.children.is_empty()
      var hint = if are_groups and name < names.agreeing { name } else { 0 }
      if a.parent is some(parent) { hint = max(hint, hints.at(parent, target)) }
      if b.parent is some(parent) { hint = max(hint, hints.at(source, parent)) }
      hints.put(source, target, hint)
    }
  }

  hints
}

// A rule that can lower the pairs that it goes by reads them from a copy, so that the order of the
// fields doesn't matter.
type Holding { clues: read Clues, flood: read Flood, threshold: Score, margin: Score, scores: Grid }

// For each field of the other side, the highest score of a pair above this rank in which it's the
// one best candidate. No pair that scores less can get that field.
fn Holding.bids(self, side: Side, rank: Int = -1) -> List<Score> {
  claim @are_bids(result, side, rank)

  var bids = List<Score>.filled(side.other().schema(@clues).fields.size, 0)
  for field in 0..side.schema(@clues).fields.size {
    var best = Best {}
    for other in 0..bids.size {
      invariant best.score == 0 or best.score == @held(side.pair(field, best.at))

      best.offer(@score(side.pair(field, other)), other)
    }

    if best.score > best.second and @rank(side.pair(field, best.at)) > rank {
      bids[best.at] = max(bids[best.at], best.score)
    }
  }

  bids
}

// A fuller name that's sure to go to another field holds nothing back.
fn Holding.by_fuller_names(edit self) {
  claim @scores.lowers(old @scores)
  claim @prefers_fuller_names(old self)

  preferences = @flood.placement.preferences
  if preferences.is_empty() { return }
  before = copy self
  for_targets = before.bids(:source)
  for_sources = before.bids(:target)
  for at, preference in preferences {
    invariant every done in preferences[..at] { @prefers(done, before) }

    @by_preference(
      preference,
      before,
      if preference.side is :source { for_targets } else { for_sources },
    )
  }
}

fn Holding.by_preference(edit self, preference: Preference, before: Holding, bids: [Score]) {
  proved require before.are_bids(bids, preference.side, -1)
  claim @scores.lowers(old @scores)
  claim @prefers(preference, before)

  Preference { side, field, .. } = preference
  var ceiling: Int = full
  for at, fuller in preference.fuller {
    invariant every done in preference.fuller[..at] {
      best = before.held(side.pair(field, done))
      before.is_wanted(side, done, -1, max(best + 1, @threshold)) or ceiling < best - @margin
    }

    score = before.score(side.pair(field, fuller))
    is_taken = bids[fuller] > score and bids[fuller] >= @threshold
    if not is_taken { ceiling = min(ceiling, score - @margin - 1) }
  }

  for at, barer in preference.barer {
    invariant every done in preference.barer[..at] { @trails(side.pair(field, done), ceiling, 0) }

    @hold(side.pair(field, barer), ceiling)
  }
}

// A moved group and its fields go to the new place, even if their rivals elsewhere aren't twins.
fn Holding.by_moves(edit self) {
  claim @scores.lowers(old @scores)
  claim @prefers_moves(old self)

  possible = @flood.placement.moves + @flood.placement.tied_moves
  if possible.is_empty() { return }
  before = copy self

  // Where many moves tie, a field has a lock for each, and most have nothing left to lower.
  var peaks = Map<End, Score>()
  for at, move in possible {
    invariant every done in possible[..at] { @follows(done, before) }

    @by_move(move, before, edit peaks)
  }
}

fn Holding.by_move(edit self, move: Move, before: Holding, edit peaks: Map<End, Score>) {
  proved require identical(before, Holding { ..self, scores: before.scores })
  proved require @stays_under(peaks)
  claim @scores.lowers(old @scores) and @stays_under(peaks)
  claim @follows(move, before)

  locks = before.locks(move)
  for at, lock in locks {
    invariant every done in locks[..at] { @obeys(done, before) }
    invariant @stays_under(peaks)

    end = End(lock.side, lock.pair)
    if not lock.is_firm and peaks.get(end) is some(peak) and peak <= before.score(lock.pair) {
      continue
    }

    @hold_rivals(lock, before)
    if not lock.is_firm { peaks[end] = @peak(end) }
  }
}

// The highest score of a field's pairs.
fn Holding.peak(self, end: End) -> Score {
  claim @is_under(end, result)

  var peak: Score = 0
  for other in 0..end.side.other().schema(@clues).fields.size {
    peak = max(peak, @score(end.side.pair(end.field, other)))
  }

  peak
}

// A pair of a move, which holds back the other candidates of its field on one side, except those
// directly in the spared group. It's firm if that field is sure to be matched in the move.
type Lock { pair: Pair, side: Side, spared: FieldId?, is_firm: Bool }

// Where a field has several pairs in the new place, only those that it may get count.
fn Holding.locks(self, move: Move) -> List<Lock> {
  claim every side: Side { result.has(@lock_for(move.groups, side, none)) }
  claim every pair in move.fields { @is_locked(move, pair, result) }

  is_sure = not @flood.placement.is_tied(move.groups)
  var locks: List<Lock> = [
    Lock { pair: move.groups, side: :source, spared: none, is_firm: is_sure },
    Lock { pair: move.groups, side: :target, spared: none, is_firm: is_sure },
  ]

  // This goes down the scores, and takes all the pairs that have one together.
  var taken = Set<End>(), left = copy move.fields
  while left.map(pair => @score(pair)).max() is some(best) {
    invariant every side: Side { locks.has(@lock_for(move.groups, side, none)) }
    invariant every pair in left { move.fields.has(pair) }
    invariant every pair in move.fields {
      @is_locked(move, pair, locks) or left.has(pair) and is_free(pair, taken)
    }

    decreases left.size

    open = left.filter(pair => @score(pair) == best and is_free(pair, taken))
    sure = sure_ends(open)

    // No pair of this score has a field of a leading one, other than that one itself.
    prove every pair in left {
      if @leads(pair, move.fields) {
        every other in open { not pair.overlaps(other) }
      }
    }

    prove every pair in left {
      if @leads(pair, move.fields) and @held(pair) != best { is_free(pair, sure) }
    }

    taken.add_all(sure)
    added = @locks_for(move, open, taken)
    prove every pair in open { @is_locked(move, pair, added) }

    locks.append(added)
    left.retain(pair => @score(pair) != best)
  }

  locks
}

fn Holding.locks_for(self, move: Move, pairs: [Pair], taken: Set<End>) -> List<Lock> {
  claim every pair in pairs {
    if taken.has(End(:source, pair)) and taken.has(End(:target, pair)) {
      @is_locked(move, pair, result)
    }
  }

  var locks = List<Lock>()
  for pair in pairs {
    is_sure = not @flood.placement.is_tied(pair)
    for side in Side.all {
      is_firm = is_sure and taken.has(End(side, pair))
      locks.push(Lock { pair, side, spared: side.other().field(move.groups), is_firm })
    }
  }

  locks
}

fn is_free(pair: Pair, taken: Set<End>) -> Bool {
  not taken.has(End(:source, pair)) and not taken.has(End(:target, pair))
}

// The fields that are sure to get one of these equal pairs. Of two that want the same one, either
// may be left over.
fn sure_ends(pairs: [Pair]) -> Set<End> {
  claim every end in result {
    any pair in pairs { end == End(end.side, pair) }
  }

  claim every pair in pairs {
    if every other in pairs { not pair.overlaps(other) } {
      result.has(End(:source, pair)) and result.has(End(:target, pair))
    }
  }

  var choices = Map<End, Int>()
  for at, pair in pairs {
    invariant every end: End {
      (choices.get(end) else 0) == pairs[..at].count(done => end == End(end.side, done))
    }

    choices.increment(End(:source, pair))
    choices.increment(End(:target, pair))
  }

  var sure = Set<End>()
  for pair in pairs {
    source = End(:source, pair)
    target = End(:target, pair)
    if (choices.get(source) else 0) >= (choices.get(target) else 0) { sure.add(source) }
    if (choices.get(target) else 0) >= (choices.get(source) else 0) { sure.add(target) }
  }

  sure
}

// A lock that isn't firm only brings its rivals level, which leaves the choice to the tie breaks.
fn Holding.hold_rivals(edit self, lock: Lock, before: Holding) {
  claim @scores.lowers(old @scores)
  claim @obeys(lock, before)

  Lock { pair, side, spared, is_firm } = lock
  score = before.score(pair)
  if score < @threshold { return }
  placement = @flood.placement
  for other, node in side.other().schema(@clues).fields {
    invariant every done in 0..other { @gives_way(lock, done, score) }

    rival = side.pair(side.field(pair), other)
    is_spared = spared is not none and node.parent == spared
    if is_spared or @rank(rival) == @rank(pair) and not placement.is_tied(rival) { continue }
    lead = if not is_firm { 0 } else if placement.is_close(rival) { 1 } else { @margin + 1 }
    @hold(rival, score - lead)
  }
}

// Brings a field's convincing twins under tied places level, so that subgroups follow the pick.
fn Holding.by_ties(edit self) {
  claim @scores.lowers(old @scores)

  placement = @flood.placement
  if placement.tied_moves.is_empty() { return }
  before = copy self
  for contest in placement.contests {
    other = contest.side.other().schema(@clues)
    pairs = contest.pairs().filter(pair => placement.is_tied(pair) and homes_kept(@rank(pair)) >= 2)

    // Only the best of each group counts, since a sign may hold another below it.
    var bests = Map<FieldId?, Score>()
    for pair in pairs {
      group = other.fields[contest.side.other().field(pair)].parent
      bests[group] = max(bests.get(group) else 0, before.score(pair))
    }

    level = bests.values().filter(score => score >= @threshold).min() else continue
    for pair in pairs { @hold(pair, level) }
  }
}

fn Holding.by_twins(edit self) {
  claim @scores.lowers(old @scores)
  claim @prefers_better_twins(-1)

  if @flood.placement.contests.is_empty() { return }

  var rank = @flood.placement.ranks.highest() + 1
  while rank > 0 {
    // The higher ranks go first, since the lower ones have to stay below where those end up.
    invariant @prefers_better_twins(rank - 1)

    rank -= 1
    @by_rank(rank)
  }
}

fn Holding.by_rank(edit self, rank: Score) {
  proved require @prefers_better_twins(rank)
  claim @scores.lowers(old @scores)
  claim @prefers_better_twins(rank - 1)

  contests = @flood.placement.contests
  for_targets = @bids(:source, rank)
  for_sources = @bids(:target, rank)
  for at, contest in contests {
    invariant @keeps_all_but(old self, rank)
    invariant every done in contests[..at] { @is_settled_by_groups(done, rank) }

    @by_groups(contest, rank, if contest.side is :source { for_targets } else { for_sources })
  }

  for at, contest in contests {
    invariant @keeps_all_but(old self, rank)
    invariant every done in contests { @is_settled_by_groups(done, rank) }
    invariant every done in contests[..at] { @is_settled_by_signs(done, rank) }

    @by_signs(contest, rank)
  }
}

// A twin that's sure to go to another field holds nothing back.
fn Holding.by_groups(edit self, contest: Contest, rank: Score, bids: [Score]) {
  proved require @are_bids(bids, contest.side, rank)
  claim @scores.lowers(old @scores) and @keeps_all_but(old self, rank)
  claim @is_settled_by_groups(contest, rank)

  var ceiling: Int = full, at_home: Int? = none
  for at, twin in contest.twins {
    invariant every done in contest.twins[..at] {
      high = contest.pair(done)
      @ranked(high) <= rank
        or @is_wanted(contest.side, done, rank, @held(high) + 1)
        or ceiling <= @held(high) - @lead_over(high, rank)
    }

    pair = contest.pair(twin)
    if @rank(pair) <= rank or @score(pair) < bids[twin] { continue }

    // The names of groups settle the choice, but only a confirmation or a move puts it beyond
    // doubt.
    is_tied = @flood.placement.is_tied(pair)
    below = if is_tied { @score(pair) } else { @score(pair) - 1 }
    lead = if not is_tied and homes_kept(@rank(pair)) > homes_kept(rank) { @margin } else { 0 }
    ceiling = min(ceiling, below - lead)
    if @rank(pair) >= home_rank { at_home = max(at_home else 0, below) }
  }

  for at, twin in contest.twins {
    invariant every done in contest.twins[..at] {
      low = contest.pair(done)
      @ranked(low) != rank or @flood.placement.counts_as_close(low) or @trails(low, ceiling, 0)
    }

    pair = contest.pair(twin)
    if @rank(pair) != rank { continue }
    if not @flood.placement.is_close(pair) {
      @hold(pair, ceiling)
    } else if at_home is some(chosen) {
      // This only gives way to the place that was chosen, or the choice might come to look clear.
      @hold(pair, chosen)
    }
  }
}

fn Holding.by_signs(edit self, contest: Contest, rank: Score) {
  claim @scores.lowers(old @scores) and @keeps_all_but(old self, rank)
  claim every pair: Pair {
    if @clues.signs_agree(pair) { @held(pair) == (old self).held(pair) }
  }

  claim @is_settled_by_signs(contest, rank)

  if not contest.pairs().any(pair => @rank(pair) == rank and not @clues.has_same_signs(pair)) {
    return
  }

  // Identical columns make one entry here, however many there are.
  var rivals = Set<Standing>()
  for at, twin in contest.twins {
    invariant every done in contest.twins[..at] { @stands_in(contest, done, rank, rivals) }

    pair = contest.pair(twin)
    if @rank(pair) >= rank and @clues.has_same_signs(pair) { rivals.add(@standing(contest, twin)) }
  }

  for at, twin in contest.twins {
    invariant every better in contest.twins { @stands_in(contest, better, rank, rivals) }
    invariant every done in contest.twins[..at] {
      every better in contest.twins {
        if @ranked(contest.pair(done)) == rank { @yields_by_signs(contest, done, better) }
      }
    }

    pair = contest.pair(twin)
    if @rank(pair) != rank or @clues.has_same_signs(pair) { continue }
    @hold(pair, @ceiling_by_signs(@standing(contest, twin), rivals))
  }
}

fn Holding.ceiling_by_signs(self, standing: Standing, rivals: Set<Standing>) -> Int {
  claim every rival in rivals {
    if rival.group == standing.group and rival.held >= @threshold { result < rival.held - @margin }
  }

  var ceiling: Int = full
  for rival in rivals {
    if rival.wins_by_signs(standing, @threshold) {
      ceiling = min(ceiling, rival.held - @margin - 1)
    }
  }

  ceiling
}

// A twin's group, and its score without relatives, after the flooding, and as it's held now.
type Standing { group: FieldId?, is_tied: Bool, alone: Score, flooded: Score, held: Score }

// Whether a twin with the field's own signs wins over one with others. In another group it has to
// score as well, or a sign would pull a field out of the group that its siblings went to.
fn Standing.wins_by_signs(self, other: Standing, threshold: Score) -> Bool {
  if @is_tied and @group != other.group { return false }
  if @flooded >= other.flooded { return true }
  @group == other.group and (@held >= threshold or @alone >= other.alone)
}

fn Holding.standing(self, contest: Contest, twin: FieldId) -> Standing {
  claim result.group == @group_of(contest, twin) and result.held == @held(contest.pair(twin))

  pair = contest.pair(twin)
  Standing {
    group: contest.side.other().schema(@clues).fields[twin].parent,
    is_tied: @flood.placement.is_tied(pair),
    alone: Evidence { ..@flood.evidence(@clues, pair), parent: none, siblings: none }.score(),
    flooded: @flood.scores.at(pair.source, pair.target),
    held: @score(pair),
  }
}

fn Holding.hold(edit self, pair: Pair, ceiling: Int) {
  claim @scores.lowers(old @scores) and @trails(pair, ceiling, 0)
  claim every other: Pair { other == pair or @held(other) == (old self).held(other) }

  if ceiling < @score(pair) { @scores.put(pair.source, pair.target, max(ceiling, 0)) }
}

fn Holding.score(self, pair: Pair) -> Score { @scores.at(pair.source, pair.target) }

fn Holding.rank(self, pair: Pair) -> Score { @flood.placement.ranks.at(pair.source, pair.target) }
