import ./schema { Kind }

type Levels = List<u8> where it.size <= 16

// Four fields a side, with so few different scores that most are ties.
fn grid(levels: [u8], steps: Int) -> Grid {
  Grid.filled_by(4, 4, (row, column) => 200 * (Int(levels.get(4 * row + column) else 0) % steps))
}

fn undecided() -> Decisions {
  Decisions(List.filled(4, Kind.text), List.filled(4, Kind.text), [])
}

test "what's forecast comes true, however the ties are broken" (levels: Levels, order: Levels) {
  scores = grid(levels, each(2, 3, 6))
  forecast = Forecast(scores, undecided(), 200)
  mapping = selection.select(scores, grid(order, 6), undecided(), 200)
  expect forecast.chosen.all(pair => mapping.has(pair))
  for end, least in forecast.taken {
    pair = end.side.pair(end.field, end.side.partners(mapping)[end.field] else panic("it's taken"))
    expect scores.at(pair.source, pair.target) >= least
  }
}

test "a field is sure to be taken unless a tie may leave it over" {
  first = End { side: :target, field: 0 }
  expect Forecast(grid([3, 0, 0, 0, 3], 6), undecided(), 200).is_taken(first)
  expect Forecast(grid([3, 3, 0, 0, 3, 3], 6), undecided(), 200).is_taken(first)
  expect Forecast(grid([2, 3, 0, 0, 0, 4], 6), undecided(), 200).is_taken(first)
  expect not Forecast(grid([3, 3], 6), undecided(), 200).is_taken(first)
}
