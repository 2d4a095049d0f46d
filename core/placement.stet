// Decides between twins by where they lie.
//
// The flooding can't be left to do this. What a group passes down fades at each level, and a sample
// or a sibling can outweigh it. So pairs are ranked by their groups, before and apart from any
// score, and precedence.stet holds one that's outranked by a twin below it.

import ./clues { Clues }
import ./decisions { Decisions }
import ./hindsight { Hindsight }
import ./layout { Layout }
import ./meanings
import ./pair_sets { PairSet }
import ./pair_tables { PairTable }
import ./pairing { Pair }
import ./places { Yardstick }
import ./preferences { Preference }
import ./ranking { Ranking }
import ./ranks { Rank, lowest_rank }
import ./schema { FieldId }
import ./sides { Side }
import ./sign_wins { SignWin }
import ./twins { Contest }

pub type Placement {
  // The pairs whose name means another field.
  pub readonly barred: Set<Pair>,
  pub readonly layout: Layout,
  pub readonly contests: List<Contest>,
  pub readonly ranking: Ranking,
  // Why each pair is outranked, if it is.
  setbacks: PairTable<Setback?>,
  pub readonly sign_wins: List<SignWin>,
  // For a pair with a free bare name, the one that wins over it only by a group further out.
  pub readonly doubts: Map<Pair, Pair>,
  // The same for a pair with a free field further out, and the one with its namesake further in.
  pub readonly outer_doubts: Map<Pair, Pair>,
}

// Why a pair does nothing for its parents and siblings.
type Setback =
  // It has a well-placed twin of higher rank, or it's a stray pair of groups. A misplaced twin
  // doesn't count, since another field is likely to take it.
  | worse_place
  // It only loses to a preferred name, other than that of a group further out.
  | worse_name
  // Its name means another field.
  | barred

pub fn Placement.new(clues: Clues, decided: Decisions, hindsight: Hindsight) -> Placement {
  from clues

  // A barred pair won't be proposed, so no rule may hold another back for its sake.
  barred = meanings.barred(clues, decided)
  decisions = decided.without(barred)

  layout = Layout(clues, decisions, hindsight.sign_wins)
  contests = twins.contests(clues, decisions)
  ranking = Ranking(layout, contests, clues, decisions)

  var setbacks = setbacks_by_place(contests, layout.strays(), ranking)
  set_back_by_name(edit setbacks, layout.preferences, hindsight)
  lift_where_in_doubt(edit setbacks, hindsight, clues)
  for pair in barred { setbacks.put(pair, :barred) }

  Placement {
    barred,
    layout,
    contests,
    ranking,
    setbacks,
    sign_wins: hindsight.sign_wins,
    doubts: hindsight.doubts,
    outer_doubts: hindsight.outer_doubts,
  }
}

// A tied move may not happen, so it outranks nothing. And the flooding takes a move and its close
// rivals for equals, so that the scores say how close they are.
fn setbacks_by_place(contests: [Contest], strays: [Pair], ranking: Ranking) -> PairTable<Setback?> {
  claim result.rows == ranking.ranks.rows and result.columns == ranking.ranks.columns

  Ranking { ranks, tied, close, .. } = ranking
  var setbacks = PairTable<Setback?>(ranks.rows, ranks.columns, none)
  for contest in contests {
    var highest = lowest_rank
    for twin in contest.twins {
      pair = contest.pair(twin)
      rank = ranks.at(pair)
      if rank.is_well_placed and rank.is_above(highest) and not tied.has(pair) { highest = rank }
    }

    for twin in contest.twins {
      pair = contest.pair(twin)
      if highest.is_above(ranks.at(pair)) and not close.has(pair) {
        setbacks.put(pair, :worse_place)
      }
    }
  }

  for pair in strays {
    if not close.has(pair) { setbacks.put(pair, :worse_place) }
  }

  setbacks
}

// A name counts again once all those that are preferred to it go to other fields.
fn set_back_by_name(
  edit setbacks: PairTable<Setback?>,
  preferences: [Preference],
  hindsight: Hindsight,
) {
  for preference in preferences {
    if preference.ground is :further_out or hindsight.has_lost(preference) { continue }
    for pair in preference.pairs(preference.losers) {
      if setbacks.at(pair) is none { setbacks.put(pair, :worse_name) }
    }
  }
}

// If it's in doubt which of two groups is meant, so are the matches of their fields.
fn lift_where_in_doubt(edit setbacks: PairTable<Setback?>, hindsight: Hindsight, clues: Clues) {
  groups =
    hindsight.doubts.keys().filter(pair => not clues.source.fields[pair.source].children.is_empty())
  if groups.is_empty() { return }
  in_doubt = PairSet.within(groups, clues)
  setbacks.update((pair, setback) => if in_doubt.has(pair) { none } else { setback })
}

// Whether a pair has any setback.
pub fn Placement.is_outranked(self, source: FieldId, target: FieldId) -> Bool {
  @setbacks.at(Pair { source, target }) is not none
}

// Whether only a preferred name outranks a pair.
pub fn Placement.is_outranked_by_name(self, pair: Pair) -> Bool {
  @setbacks.at(pair) == :worse_name
}

// Whether the rules for groups prefer one of a field's candidates to another.
pub fn Placement.prefers(self, side: Side, field: FieldId, one: FieldId, other: FieldId) -> Bool {
  yardstick = Yardstick(@layout.seen_from(side), field, :any_candidates)
  yardstick.place(one).is_better_than(yardstick.place(other))
}

// Whether a pair lies in two groups that a move was only just chosen over.
pub fn Placement.is_close(self, pair: Pair) -> Bool { @ranking.close.has(pair) }

// Whether a pair's rank depends on a move that hangs on a tie.
pub fn Placement.is_tied(self, pair: Pair) -> Bool { @ranking.tied.has(pair) }

// A pair's rank once ties between moves are broken. That depends on the order of the fields, so it
// may only decide between equal scores.
pub fn Placement.picked_rank(self, pair: Pair) -> Rank {
  ranks = @ranking.picked else return @ranking.ranks.at(pair)
  ranks.at(pair)
}

// For claims, these answer for any pair.

pub spec fn Placement.counts_as_tied(self, pair: Pair) -> Bool { @ranking.tied.includes(pair) }

pub spec fn Placement.counts_as_close(self, pair: Pair) -> Bool { @ranking.close.includes(pair) }
