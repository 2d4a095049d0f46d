// The terms that the claims about holding back are written in.

part of precedence

// Whether each pair trails the rivals that take precedence over it, in these scores.
pub spec fn is_held_back(
  clues: Clues,
  flood: Flood,
  threshold: Score,
  margin: Score,
  scores: Grid,
) -> Bool {
  holding = Holding { clues, flood, threshold, margin, scores }
  holding.keeps_meanings()
    and holding.keeps_preferences(holding)
    and holding.keeps_sign_wins(holding)
    and holding.keeps_doubts(holding)
    and holding.keeps_outer_doubts(holding)
    and holding.prefers_moves(holding)
    and holding.prefers_better_twins(none)
}

spec fn Holding.held(self, pair: Pair) -> Int { @scores.cell(pair.source, pair.target) }

spec fn Holding.ranked(self, pair: Pair) -> Rank {
  @flood.placement.ranking.ranks.cell(pair) else lowest_rank
}

spec fn outranks(rank: Rank, other: Rank) -> Bool {
  Int(rank.footing) > Int(other.footing)
    or rank.footing == other.footing and rank.is_well_placed and not other.is_well_placed
}

// Whether a pair is at least this far below a score, or at 0.
spec fn Holding.trails(self, pair: Pair, score: Int, lead: Int) -> Bool {
  @held(pair) <= max(score - lead, 0)
}

// Whether some field has a pair with a candidate that scores at least this much, and is above any
// rank that's given.
spec fn Holding.is_wanted(self, side: Side, candidate: FieldId, rank: Rank?, score: Int) -> Bool {
  any field: FieldId {
    pair = side.pair(field, candidate)
    (rank is not some(least) or outranks(@ranked(pair), least)) and @held(pair) >= score
  }
}

spec fn Holding.are_bids(self, bids: [Score], side: Side, rank: Rank?) -> Bool {
  every candidate, bid in bids { bid == 0 or @is_wanted(side, candidate, rank, bid) }
}

// A pair whose name means another field is more than the margin below the threshold.
spec fn Holding.keeps_meanings(self) -> Bool {
  every pair in @flood.placement.barred { @trails(pair, @threshold, @margin + 1) }
}

// A name is more than the margin below one that's preferred, as that scores in `rivals`, unless
// another field has a better and convincing pair with the preferred one. This leaves out a free
// bare name that only a group further out beats.
spec fn Holding.keeps_preferences(self, rivals: Holding) -> Bool {
  every preference in @flood.placement.layout.preferences { @prefers(preference, rivals) }
}

spec fn Holding.prefers(self, preference: Preference, rivals: Holding) -> Bool {
  Preference { side, field, .. } = preference
  every winner in preference.winners {
    score = rivals.held(side.pair(field, winner))
    rivals.is_wanted(side, winner, none, max(score + 1, @threshold))
      or every loser in preference.losers {
        @is_in_doubt(preference, loser) or @trails(side.pair(field, loser), score, @margin + 1)
      }
  }
}

spec fn Holding.is_in_doubt(self, preference: Preference, loser: FieldId) -> Bool {
  preference.ground is :further_out
    and @flood.placement.doubts.has(preference.side.pair(preference.field, loser))
}

// Such a bare name stays behind the name that beats it, but that doesn't lead all of its rivals by
// more than the margin, as they score in `rivals`.
spec fn Holding.keeps_doubts(self, rivals: Holding) -> Bool {
  every bare, winner in @flood.placement.doubts { @keeps_doubt(bare, winner, rivals) }
}

spec fn Holding.keeps_doubt(self, bare: Pair, winner: Pair, rivals: Holding) -> Bool {
  @trails(bare, rivals.held(winner), min(@margin, 1)) and @is_challenged(winner, bare, rivals)
}

// Nor does a pair that wins over a free field further out.
spec fn Holding.keeps_outer_doubts(self, rivals: Holding) -> Bool {
  every outer, winner in @flood.placement.outer_doubts { @is_challenged(winner, outer, rivals) }
}

spec fn Holding.is_challenged(self, winner: Pair, loser: Pair, rivals: Holding) -> Bool {
  any rival: Pair {
    (rival == loser or winner.overlaps(rival)) and @held(winner) <= rivals.held(rival) + @margin
  }
}

// A name with other signs is more than the margin below a similar one that wins by its own, if
// that's convincing in `rivals`.
spec fn Holding.keeps_sign_wins(self, rivals: Holding) -> Bool {
  every win in @flood.placement.sign_wins { @keeps_sign_win(win, rivals) }
}

spec fn Holding.keeps_sign_win(self, win: SignWin, rivals: Holding) -> Bool {
  every winner in win.winners {
    score = rivals.held(win.pair(winner))
    score < @threshold or every loser in win.losers { @trails(win.pair(loser), score, @margin + 1) }
  }
}

// A convincing pair of a move, as it scores in `rivals`, holds back what its fields could have
// outside the two groups. That's claimed of the groups' own pair, and of each that's the best for
// both of its fields.
spec fn Holding.prefers_moves(self, rivals: Holding) -> Bool {
  found = @flood.placement.layout.moves
  every move in found.sure + found.tied { @follows(move, rivals) }
}

spec fn Holding.follows(self, move: Move, rivals: Holding) -> Bool {
  every side: Side {
    @obeys(@lock_for(move.groups, side, none), rivals) and every pair in move.fields {
      if rivals.leads(pair, move.fields) {
        @obeys(@lock_for(pair, side, side.other().field(move.groups)), rivals)
      }
    }
  }
}

spec fn Holding.leads(self, pair: Pair, among: [Pair]) -> Bool {
  every other in among { not pair.overlaps(other) or @held(other) < @held(pair) }
}

spec fn Holding.lock_for(self, pair: Pair, side: Side, spared: FieldId?) -> Lock {
  Lock { pair, side, spared, is_firm: not @flood.placement.counts_as_tied(pair) }
}

spec fn Holding.is_locked(self, move: Move, pair: Pair, locks: [Lock]) -> Bool {
  not @leads(pair, move.fields) or every side: Side {
    locks.has(@lock_for(pair, side, side.other().field(move.groups)))
  }
}

spec fn Holding.stays_under(self, peaks: Map<End, Score>) -> Bool {
  every end, peak in peaks { @is_under(end, peak) }
}

spec fn Holding.is_under(self, end: End, peak: Score) -> Bool {
  every other in 0..end.side.other().schema(@clues).fields.size {
    @held(end.side.pair(end.field, other)) <= peak
  }
}

// A rival is more than the margin below a firm lock, or just below it if its own place only just
// lost. It's at most level with any other lock. This leaves out the pairs of other moves.
spec fn Holding.obeys(self, lock: Lock, rivals: Holding) -> Bool {
  score = rivals.held(lock.pair)
  score < @threshold or every other in 0..lock.side.other().schema(@clues).fields.size {
    @gives_way(lock, other, score)
  }
}

spec fn Holding.gives_way(self, lock: Lock, other: FieldId, score: Int) -> Bool {
  Lock { pair, side, spared, is_firm } = lock
  rival = side.pair(side.field(pair), other)
  lead = if not is_firm {
    0
  } else if @flood.placement.counts_as_close(rival) {
    1
  } else {
    @margin + 1
  }

  spared is not none and side.other().schema(@clues).fields.get(other)?.parent == spared
    or @ranked(rival) == @ranked(pair) and not @flood.placement.counts_as_tied(rival)
    or @trails(rival, score, lead)
}

// Whether every twin gives way to those with a better group, or better signs. If a rank is given,
// that's only said of the twins above it.
spec fn Holding.prefers_better_twins(self, above: Rank?) -> Bool {
  every contest in @flood.placement.contests {
    every rank: Rank {
      above is some(least) and not outranks(rank, least)
        or @is_settled_by_groups(contest, rank) and @is_settled_by_signs(contest, rank)
    }
  }
}

spec fn Holding.is_settled_by_groups(self, contest: Contest, rank: Rank) -> Bool {
  every worse in contest.twins {
    every better in contest.twins {
      if @ranked(contest.pair(worse)) == rank { @yields_by_groups(contest, worse, better) }
    }
  }
}

spec fn Holding.is_settled_by_signs(self, contest: Contest, rank: Rank) -> Bool {
  every worse in contest.twins {
    every better in contest.twins {
      if @ranked(contest.pair(worse)) == rank { @yields_by_signs(contest, worse, better) }
    }
  }
}

// A twin is below one of higher rank, and by more than the margin if that keeps more of its fields
// in a confirmed or moved group. It's only level with one whose move hangs on a tie. This leaves
// out a twin that another field has a better pair with, and one in a place that only just lost a
// move.
spec fn Holding.yields_by_groups(self, contest: Contest, worse: FieldId, better: FieldId) -> Bool {
  low = contest.pair(worse)
  high = contest.pair(better)
  not outranks(@ranked(high), @ranked(low))
    or @flood.placement.counts_as_close(low)
    or @is_wanted(contest.side, better, @ranked(low), @held(high) + 1)
    or @trails(low, @held(high), @lead_over(high, @ranked(low)))
}

spec fn Holding.lead_over(self, pair: Pair, rank: Rank) -> Int {
  if @flood.placement.counts_as_tied(pair) { return 0 }
  if Int(@ranked(pair).footing) > Int(rank.footing) { @margin + 1 } else { 1 }
}

// A twin with other signs is more than the margin below a convincing one beside it that has the
// field's own, and ranks as high.
spec fn Holding.yields_by_signs(self, contest: Contest, worse: FieldId, better: FieldId) -> Bool {
  low = contest.pair(worse)
  high = contest.pair(better)
  applies = @group_of(contest, worse) == @group_of(contest, better)
    and @clues.signs_agree(high)
    and not @clues.signs_agree(low)
    and not outranks(@ranked(low), @ranked(high))
    and @held(high) >= @threshold

  not applies or @trails(low, @held(high), @margin + 1)
}

spec fn Holding.group_of(self, contest: Contest, twin: FieldId) -> FieldId? {
  contest.side.other().schema(@clues).fields.get(twin)?.parent
}

// Whether a twin is among these rivals, if it has the field's own signs and at least this rank.
spec fn Holding.stands_in(
  self,
  contest: Contest,
  twin: FieldId,
  rank: Rank,
  rivals: Set<Standing>,
) -> Bool {
  pair = contest.pair(twin)
  outranks(rank, @ranked(pair)) or not @clues.signs_agree(pair) or any rival in rivals {
    rival.group == @group_of(contest, twin) and rival.held == @held(pair)
  }
}

// Whether the pairs of every other rank have kept their scores.
spec fn Holding.keeps_all_but(self, before: Holding, rank: Rank) -> Bool {
  every pair: Pair { @ranked(pair) == rank or @held(pair) == before.held(pair) }
}
