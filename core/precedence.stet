// Holds a pair below the rivals that take precedence over it: a preferred name, a field in the
// place that its group has moved to, a twin with a better group or signs, or a similar name with
// better signs. A pair with no such rival keeps its score, so none of these can stop a match that
// has no better one. Only a pair whose name means another field is held down without a rival.

part precedence_moves, precedence_rules

import ./clues { Clues }
import ./evidence { Evidence }
import ./flooding { Flood }
import ./moves { Move }
import ./pairing { Pair }
import ./preferences { Preference }
import ./ranks { Rank, home_rank, lowest_rank, moved_rank, rank_count }
import ./schema { FieldId }
import ./scores { Best, Grid, Score, full }
import ./sides { End, Side }
import ./sign_wins { SignWin }
import ./twins { Contest }

// Returns the flood's scores, with each pair below those rivals, or at 0. It's lowered no further
// than it has to be, so it can still be a field's second choice.
pub fn hold_back(clues: Clues, flood: Flood, threshold: Score, margin: Score) -> Grid {
  claim result.lowers(flood.scores)
  claim is_held_back(clues, flood, threshold, margin, result)

  var holding = Holding { clues, flood, threshold, margin, scores: flood.scores }
  holding.by_meanings()
  holding.start_by_preferences()

  // Each rule can lower a pair that another holds something below.
  loop {
    decreases holding.scores.total()

    holding.by_twins()
    before = copy holding.scores
    holding.by_moves()
    holding.by_ties()
    holding.by_preferences(flood.placement.layout.preferences, copy holding)
    holding.by_sign_wins()
    holding.by_doubts()
    holding.by_outer_doubts()
    if holding.scores == before { return before }
  }
}

// A rule that can lower the pairs that it goes by reads them from a copy, so that the order of the
// fields doesn't matter.
type Holding { clues: read Clues, flood: read Flood, threshold: Score, margin: Score, scores: Grid }

// For each field of the other side, the highest score of a pair in which it's the one best
// candidate, and that's above any rank that's given. No pair that scores less can get that field.
inline fn Holding.bids(self, side: Side, rank: Rank? = none) -> List<Score> {
  claim @are_bids(result, side, rank)

  var bids = List<Score>.filled(side.other().schema(@clues).fields.size, 0)
  for field in 0..side.schema(@clues).fields.size {
    var best = Best {}
    for other in 0..bids.size {
      invariant best.score == 0 or best.score == @held(side.pair(field, best.at))

      best.offer(@score(side.pair(field, other)), other)
    }

    if best.score <= best.second { continue }
    if rank is not some(least) or @rank(side.pair(field, best.at)).is_above(least) {
      bids[best.at] = max(bids[best.at], best.score)
    }
  }

  bids
}

// A barred pair isn't convincing, and isn't close to any pair that is.
fn Holding.by_meanings(edit self) {
  claim @scores.lowers(old @scores)
  claim @keeps_meanings()

  for pair in @flood.placement.barred { @hold(pair, @threshold - @margin - 1) }
}

// A name that spells out a field's own group reaches bare names anywhere, so it mustn't hold those
// back if another field will take it. That only shows once the other's bare names are held back.
fn Holding.start_by_preferences(edit self) {
  claim @scores.lowers(old @scores)

  preferences = @flood.placement.layout.preferences
  if preferences.is_empty() { return }
  var trial = copy self
  trial.by_preferences(preferences, self)
  @by_preferences(preferences.filter(each => each.ground is :further_out), copy self)
  @by_preferences(preferences.filter(each => each.ground is not :further_out), trial)
}

// A preferred name that's sure to go to another field holds nothing back.
fn Holding.by_preferences(edit self, preferences: [Preference], before: Holding) {
  proved require identical(before, Holding { ..self, scores: before.scores })
  claim @scores.lowers(old @scores)
  claim every preference in preferences { @prefers(preference, before) }

  if preferences.is_empty() { return }
  for_targets = before.bids(:source)
  for_sources = before.bids(:target)
  for preference in preferences {
    @by_preference(
      preference,
      before,
      if preference.side is :source { for_targets } else { for_sources },
    )
  }
}

fn Holding.by_preference(edit self, preference: Preference, before: Holding, bids: [Score]) {
  proved require before.are_bids(bids, preference.side, none)
  claim @scores.lowers(old @scores)
  claim @prefers(preference, before)

  Preference { side, field, .. } = preference
  var ceiling: Int = full
  for at, winner in preference.winners {
    invariant every done in preference.winners[..at] {
      best = before.held(side.pair(field, done))
      before.is_wanted(side, done, none, max(best + 1, @threshold)) or ceiling < best - @margin
    }

    score = before.score(side.pair(field, winner))
    is_taken = bids[winner] > score and bids[winner] >= @threshold
    if not is_taken { ceiling = min(ceiling, score - @margin - 1) }
  }

  for at, loser in preference.losers {
    invariant every done in preference.losers[..at] {
      @is_in_doubt(preference, done) or @trails(side.pair(field, done), ceiling, 0)
    }

    pair = side.pair(field, loser)
    if not (preference.ground is :further_out and @flood.placement.doubts.has(pair)) {
      @hold(pair, ceiling)
    }
  }
}

// A name with other signs stays more than the margin below a similar one with the field's own, so
// long as that's convincing.
fn Holding.by_sign_wins(edit self) {
  claim @scores.lowers(old @scores)
  claim @keeps_sign_wins(old self)

  granted = @flood.placement.sign_wins
  if granted.is_empty() { return }
  before = copy self
  for win in granted { @by_sign_win(win, before) }
}

fn Holding.by_sign_win(edit self, win: SignWin, before: Holding) {
  claim @scores.lowers(old @scores)
  claim @keeps_sign_win(win, before)

  var ceiling: Int = full
  for at, winner in win.winners {
    invariant every done in win.winners[..at] {
      best = before.held(win.pair(done))
      best < @threshold or ceiling < best - @margin
    }

    score = before.score(win.pair(winner))
    if score >= @threshold { ceiling = min(ceiling, score - @margin - 1) }
  }

  for at, loser in win.losers {
    invariant every done in win.losers[..at] { @trails(win.pair(done), ceiling, 0) }

    @hold(win.pair(loser), ceiling)
  }
}

// A name that wins only by a group further out stays first, but too close to call. Where other
// rules have left the bare name far behind, that takes lowering the winner, though not below any
// rival.
fn Holding.by_doubts(edit self) {
  claim @scores.lowers(old @scores)
  claim @keeps_doubts(old self)

  doubts = @flood.placement.doubts.entry_list()
  if doubts.is_empty() { return }
  before = copy self

  // With no margin only equal scores are too close to call, and the tie breaks favor a fuller name.
  lead = min(@margin, 1)
  for at, MapEntry { key: bare, value: winner } in doubts {
    invariant every done in doubts[..at] { @keeps_doubt(done.key, done.value, before) }

    @hold(bare, before.score(winner) - lead)
    @hold_near(winner, bare, before)
  }
}

// The flooding has raised a free field further out until it's too close to call. Where other rules
// hold it down again, the winner has to follow.
fn Holding.by_outer_doubts(edit self) {
  claim @scores.lowers(old @scores)
  claim @keeps_outer_doubts(old self)

  doubts = @flood.placement.outer_doubts
  if doubts.is_empty() { return }
  before = copy self
  for outer, winner in doubts { @hold_near(winner, outer, before) }
}

// Lowers a winner until the rival that it's in doubt for is too close to call, or another is.
fn Holding.hold_near(edit self, winner: Pair, rival: Pair, before: Holding) {
  claim @scores.lowers(old @scores)
  claim @is_challenged(winner, rival, before)

  @hold(winner, max(before.score(rival) + @margin, before.best_rival(winner) + min(@margin, 1)))
}

// The highest score of another pair with either of this one's fields.
fn Holding.best_rival(self, pair: Pair) -> Score {
  claim result == 0 or any rival: Pair { pair.overlaps(rival) and @held(rival) == result }

  var best: Score = 0
  for side in Side.all {
    for other in 0..side.other().schema(@clues).fields.size {
      rival = side.pair(side.field(pair), other)
      if rival != pair { best = max(best, @score(rival)) }
    }
  }

  best
}

fn Holding.by_twins(edit self) {
  claim @scores.lowers(old @scores)
  claim @prefers_better_twins(none)

  is_in_use = @twin_ranks()
  var next: Rank? = moved_rank
  while next is some(rank) {
    // The higher ranks go first, since the lower ones have to stay below where those end up.
    invariant @prefers_better_twins(next)

    decreases if next is some(left) { left.position() + 1 } else { 0 }

    if is_in_use[rank.position()] { @by_rank(rank) }
    next = rank.next_below()
  }
}

// Says of each rank, by its position, whether any twin has it.
fn Holding.twin_ranks(self) -> List<Bool> {
  claim result.size == rank_count
  claim every contest in @flood.placement.contests {
    every twin in contest.twins { result[@ranked(contest.pair(twin)).position()] }
  }

  var is_in_use = List.filled(rank_count, false)
  for contest in @flood.placement.contests {
    for twin in contest.twins { is_in_use[@rank(contest.pair(twin)).position()] = true }
  }

  is_in_use
}

fn Holding.by_rank(edit self, rank: Rank) {
  proved require @prefers_better_twins(rank)
  claim @scores.lowers(old @scores)
  claim @prefers_better_twins(rank.next_below())

  contests = @flood.placement.contests
  for_targets = @bids(:source, rank)
  for_sources = @bids(:target, rank)
  for at, contest in contests {
    invariant @keeps_all_but(old self, rank)
    invariant every done in contests[..at] { @is_settled_by_groups(done, rank) }

    @by_groups(contest, rank, if contest.side is :source { for_targets } else { for_sources })
  }

  for at, contest in contests {
    invariant @keeps_all_but(old self, rank)
    invariant every done in contests { @is_settled_by_groups(done, rank) }
    invariant every done in contests[..at] { @is_settled_by_signs(done, rank) }

    @by_signs(contest, rank)
  }
}

// A twin that's sure to go to another field holds nothing back.
fn Holding.by_groups(edit self, contest: Contest, rank: Rank, bids: [Score]) {
  proved require @are_bids(bids, contest.side, rank)
  claim @scores.lowers(old @scores) and @keeps_all_but(old self, rank)
  claim @is_settled_by_groups(contest, rank)

  var ceiling: Int = full, at_home: Int? = none
  for at, twin in contest.twins {
    invariant every done in contest.twins[..at] {
      high = contest.pair(done)
      not outranks(@ranked(high), rank)
        or @is_wanted(contest.side, done, rank, @held(high) + 1)
        or ceiling <= @held(high) - @lead_over(high, rank)
    }

    pair = contest.pair(twin)
    if rank.is_at_least(@rank(pair)) or @score(pair) < bids[twin] { continue }

    // The names of groups settle the choice, but only a confirmation or a move puts it beyond
    // doubt.
    is_tied = @flood.placement.is_tied(pair)
    below = if is_tied { @score(pair) } else { @score(pair) - 1 }
    lead = if not is_tied and @rank(pair).has_better_footing_than(rank) { @margin } else { 0 }
    ceiling = min(ceiling, below - lead)
    if @rank(pair).is_at_least(home_rank) { at_home = max(at_home else 0, below) }
  }

  for at, twin in contest.twins {
    invariant every done in contest.twins[..at] {
      low = contest.pair(done)
      @ranked(low) != rank or @flood.placement.counts_as_close(low) or @trails(low, ceiling, 0)
    }

    pair = contest.pair(twin)
    if @rank(pair) != rank { continue }
    if not @flood.placement.is_close(pair) {
      @hold(pair, ceiling)
    } else if at_home is some(chosen) {
      // This only gives way to the place that was chosen, or the choice might come to look clear.
      @hold(pair, chosen)
    }
  }
}

fn Holding.by_signs(edit self, contest: Contest, rank: Rank) {
  claim @scores.lowers(old @scores) and @keeps_all_but(old self, rank)
  claim every pair: Pair {
    if @clues.signs_agree(pair) { @held(pair) == (old self).held(pair) }
  }

  claim @is_settled_by_signs(contest, rank)

  if not contest.pairs().any(pair => @rank(pair) == rank and not @clues.has_same_signs(pair)) {
    return
  }

  // Identical columns make one entry here, however many there are.
  var rivals = Set<Standing>()
  for at, twin in contest.twins {
    invariant every done in contest.twins[..at] { @stands_in(contest, done, rank, rivals) }

    pair = contest.pair(twin)
    if @rank(pair).is_at_least(rank) and @clues.has_same_signs(pair) {
      rivals.add(@standing(contest, twin))
    }
  }

  for at, twin in contest.twins {
    invariant every better in contest.twins { @stands_in(contest, better, rank, rivals) }
    invariant every done in contest.twins[..at] {
      every better in contest.twins {
        if @ranked(contest.pair(done)) == rank { @yields_by_signs(contest, done, better) }
      }
    }

    pair = contest.pair(twin)
    if @rank(pair) != rank or @clues.has_same_signs(pair) { continue }
    @hold(pair, @ceiling_by_signs(@standing(contest, twin), rivals))
  }
}

fn Holding.ceiling_by_signs(self, standing: Standing, rivals: Set<Standing>) -> Int {
  claim every rival in rivals {
    if rival.group == standing.group and rival.held >= @threshold { result < rival.held - @margin }
  }

  var ceiling: Int = full
  for rival in rivals {
    if rival.wins_by_signs(standing, @threshold) {
      ceiling = min(ceiling, rival.held - @margin - 1)
    }
  }

  ceiling
}

// A twin's group, and its score without relatives, after the flooding, and as it's held now.
type Standing { group: FieldId?, is_tied: Bool, alone: Score, flooded: Score, held: Score }

// Whether a twin with the field's own signs wins over one with others. In another group it has to
// score as well, or a sign would pull a field out of the group that its siblings went to.
fn Standing.wins_by_signs(self, other: Standing, threshold: Score) -> Bool {
  if @is_tied and @group != other.group { return false }
  if @flooded >= other.flooded { return true }
  @group == other.group and (@held >= threshold or @alone >= other.alone)
}

fn Holding.standing(self, contest: Contest, twin: FieldId) -> Standing {
  claim result.group == @group_of(contest, twin) and result.held == @held(contest.pair(twin))

  pair = contest.pair(twin)
  Standing {
    group: contest.side.other().schema(@clues).fields[twin].parent,
    is_tied: @flood.placement.is_tied(pair),
    alone: Evidence { ..@flood.evidence(@clues, pair), parent: none, siblings: none }.score(),
    flooded: @flood.scores.at(pair.source, pair.target),
    held: @score(pair),
  }
}

fn Holding.hold(edit self, pair: Pair, ceiling: Int) {
  claim @scores.lowers(old @scores) and @trails(pair, ceiling, 0)
  claim every other: Pair { other == pair or @held(other) == (old self).held(other) }

  if ceiling < @score(pair) { @scores.put(pair.source, pair.target, max(ceiling, 0)) }
}

fn Holding.score(self, pair: Pair) -> Score { @scores.at(pair.source, pair.target) }

fn Holding.rank(self, pair: Pair) -> Rank { @flood.placement.ranking.ranks.at(pair) }
