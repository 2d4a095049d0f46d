// Holds back the rivals of the pairs in a move.

part of precedence

// A moved group and its fields go to the new place, even if their rivals elsewhere aren't twins.
fn Holding.by_moves(edit self) {
  claim @scores.lowers(old @scores)
  claim @prefers_moves(old self)

  possible = @flood.placement.layout.moves.possible()
  if possible.is_empty() { return }
  before = copy self

  // Where many moves tie, a field has a lock for each, and most have nothing left to lower.
  var peaks = Map<End, Score>()
  for at, move in possible {
    invariant every done in possible[..at] { @follows(done, before) }

    @by_move(move, before, edit peaks)
  }
}

fn Holding.by_move(edit self, move: Move, before: Holding, edit peaks: Map<End, Score>) {
  proved require identical(before, Holding { ..self, scores: before.scores })
  proved require @stays_under(peaks)
  claim @scores.lowers(old @scores) and @stays_under(peaks)
  claim @follows(move, before)

  locks = before.locks(move)
  for at, lock in locks {
    invariant every done in locks[..at] { @obeys(done, before) }
    invariant @stays_under(peaks)

    end = End(lock.side, lock.pair)
    if not lock.is_firm and peaks.get(end) is some(peak) and peak <= before.score(lock.pair) {
      continue
    }

    @hold_rivals(lock, before)
    if not lock.is_firm { peaks[end] = @peak(end) }
  }
}

// The highest score of a field's pairs.
fn Holding.peak(self, end: End) -> Score {
  claim @is_under(end, result)

  var peak: Score = 0
  for other in 0..end.side.other().schema(@clues).fields.size {
    peak = max(peak, @score(end.side.pair(end.field, other)))
  }

  peak
}

// A pair of a move, which holds back the other candidates of its field on one side, except those
// directly in the spared group. It's firm if that field is sure to be matched in the move.
type Lock { pair: Pair, side: Side, spared: FieldId?, is_firm: Bool }

// Where a field has several pairs in the new place, only those that it may get count.
fn Holding.locks(self, move: Move) -> List<Lock> {
  claim every side: Side { result.has(@lock_for(move.groups, side, none)) }
  claim every pair in move.fields { @is_locked(move, pair, result) }

  is_sure = not @flood.placement.is_tied(move.groups)
  var locks: List<Lock> = [
    Lock { pair: move.groups, side: :source, spared: none, is_firm: is_sure },
    Lock { pair: move.groups, side: :target, spared: none, is_firm: is_sure },
  ]

  // This goes down the scores, and takes all the pairs that have one together.
  var taken = Set<End>(), left = copy move.fields
  while left.map(pair => @score(pair)).max() is some(best) {
    invariant every side: Side { locks.has(@lock_for(move.groups, side, none)) }
    invariant every pair in left { move.fields.has(pair) }
    invariant every pair in move.fields {
      @is_locked(move, pair, locks) or left.has(pair) and is_free(pair, taken)
    }

    decreases left.size

    open = left.filter(pair => @score(pair) == best and is_free(pair, taken))
    sure = sure_ends(open)

    // No pair of this score has a field of a leading one, other than that one itself.
    prove every pair in left {
      if @leads(pair, move.fields) {
        every other in open { not pair.overlaps(other) }
      }
    }

    prove every pair in left {
      if @leads(pair, move.fields) and @held(pair) != best { is_free(pair, sure) }
    }

    taken.add_all(sure)
    added = @locks_for(move, open, taken)
    prove every pair in open { @is_locked(move, pair, added) }

    locks.append(added)
    left.retain(pair => @score(pair) != best)
  }

  locks
}

fn Holding.locks_for(self, move: Move, pairs: [Pair], taken: Set<End>) -> List<Lock> {
  claim every pair in pairs {
    if taken.has(End(:source, pair)) and taken.has(End(:target, pair)) {
      @is_locked(move, pair, result)
    }
  }

  var locks = List<Lock>()
  for pair in pairs {
    is_sure = not @flood.placement.is_tied(pair)
    for side in Side.all {
      is_firm = is_sure and taken.has(End(side, pair))
      locks.push(Lock { pair, side, spared: side.other().field(move.groups), is_firm })
    }
  }

  locks
}

fn is_free(pair: Pair, taken: Set<End>) -> Bool {
  not taken.has(End(:source, pair)) and not taken.has(End(:target, pair))
}

// The fields that are sure to get one of these equal pairs. Of two that want the same one, either
// may be left over.
fn sure_ends(pairs: [Pair]) -> Set<End> {
  claim every end in result {
    any pair in pairs { end == End(end.side, pair) }
  }

  claim every pair in pairs {
    if every other in pairs { not pair.overlaps(other) } {
      result.has(End(:source, pair)) and result.has(End(:target, pair))
    }
  }

  var choices = Map<End, Int>()
  for at, pair in pairs {
    invariant every end: End {
      (choices.get(end) else 0) == pairs[..at].count(done => end == End(end.side, done))
    }

    choices.increment(End(:source, pair))
    choices.increment(End(:target, pair))
  }

  var sure = Set<End>()
  for pair in pairs {
    source = End(:source, pair)
    target = End(:target, pair)
    if (choices.get(source) else 0) >= (choices.get(target) else 0) { sure.add(source) }
    if (choices.get(target) else 0) >= (choices.get(source) else 0) { sure.add(target) }
  }

  sure
}

// A lock that isn't firm only brings its rivals level, which leaves the choice to the tie breaks.
fn Holding.hold_rivals(edit self, lock: Lock, before: Holding) {
  claim @scores.lowers(old @scores)
  claim @obeys(lock, before)

  Lock { pair, side, spared, is_firm } = lock
  score = before.score(pair)
  if score < @threshold { return }
  placement = @flood.placement
  for other, node in side.other().schema(@clues).fields {
    invariant every done in 0..other { @gives_way(lock, done, score) }

    rival = side.pair(side.field(pair), other)
    is_spared = spared is not none and node.parent == spared
    if is_spared or @rank(rival) == @rank(pair) and not placement.is_tied(rival) { continue }
    lead = if not is_firm { 0 } else if placement.is_close(rival) { 1 } else { @margin + 1 }
    @hold(rival, score - lead)
  }
}

// Brings a field's convincing twins under tied places level, so that subgroups follow the pick.
fn Holding.by_ties(edit self) {
  claim @scores.lowers(old @scores)

  placement = @flood.placement
  if placement.layout.moves.tied.is_empty() { return }
  before = copy self
  for contest in placement.contests {
    other = contest.side.other().schema(@clues)
    pairs = contest.pairs().filter(pair => placement.is_tied(pair) and @rank(pair).is_at_home())

    // Only the best of each group counts, since a sign may hold another below it.
    var bests = Map<FieldId?, Score>()
    for pair in pairs {
      group = other.fields[contest.side.other().field(pair)].parent
      bests[group] = max(bests.get(group) else 0, before.score(pair))
    }

    level = bests.values().filter(score => score >= @threshold).min() else continue
    for pair in pairs { @hold(pair, level) }
  }
}
