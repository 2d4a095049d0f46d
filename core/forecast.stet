// Says what the selection is sure to do with some scores, however it breaks their ties. So unlike
// the selection itself, this doesn't depend on the order of the fields.

import ./decisions { Decisions }
import ./pairing { Pair }
import ./scores { Grid, Score }
import ./selection
import ./sides { End, ends }

pub type Forecast {
  // The pairs that are sure to be chosen.
  pub readonly chosen: List<Pair> = [],
  // The fields that are sure to be matched, each with the least that its match scores.
  taken: Map<End, Score> = Map(),
  // The fields that may be matched.
  wanted: Set<End> = Set(),
}

pub fn Forecast.new(scores: Grid, decisions: Decisions, threshold: Score) -> Forecast {
  var forecast = Forecast {}
  no_tie_breaks = Grid(scores.rows, scores.columns)
  ranked = selection.contenders(scores, no_tie_breaks, decisions, threshold)
  for equals in ranked.chunks_by(pair => scores.at(pair.source, pair.target)) {
    open = equals.filter(pair => not ends(pair).any(end => forecast.is_taken(end)))
    if open.first() is some(pair) {
      forecast.take_turn(open, scores.at(pair.source, pair.target))
    }
  }

  forecast
}

// Takes the pairs that have one score together, since they may come in any order.
fn Forecast.take_turn(edit self, pairs: [Pair], score: Score) {
  var choices = Map<End, List<End>>()
  for pair in pairs {
    [source, target] = ends(pair)
    choices.get_or_insert(source, []).push(target)
    choices.get_or_insert(target, []).push(source)
  }

  // If as many free fields want just the same candidates as there are of those, none is left over.
  var demand = Map<List<End>, Int>()
  for end, candidates in choices {
    if not @wanted.has(end) { demand.increment(candidates) }
  }

  for candidates, count in demand {
    if count < candidates.size { continue }
    for end in candidates { @taken[end] = score }
  }

  @chosen.append(pairs.filter(pair => {
    ends(pair).all(end => not @wanted.has(end) and choices.get(end)?.size == 1)
  }))

  @wanted.extend(choices.keys())
}

pub fn Forecast.is_taken(self, end: End) -> Bool { @taken.has(end) }

// Whether a field is sure to get a match that scores more than this.
pub fn Forecast.outbids(self, end: End, score: Score) -> Bool {
  @taken.get(end) is some(least) and least > score
}
