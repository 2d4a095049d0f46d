import ./schema { FieldId, Kind }

fn undecided(rows: Size, columns: Size) -> Decisions {
  Decisions(List.filled(rows, Kind.text), List.filled(columns, Kind.text), [])
}

fn grid(rows: [[Score; 2]; 2]) -> Grid { Grid.filled_by(2, 2, (row, column) => rows[row][column]) }

fn targets(rows: [[Score; 2]; 2], decisions: Decisions) -> List<FieldId?> {
  select(grid(rows), Grid(2, 2), decisions, 400).target_of
}

test "a plain match isn't broken up to make two doubtful ones" {
  expect targets([[900, 600], [600, 0]], undecided(2, 2)) == [0, none]
}

test "a field that loses its first choice gets its second" {
  expect targets([[800, 600], [900, 0]], undecided(2, 2)) == [1, 0]
}

test "a score at the threshold is convincing, and one below it isn't" {
  expect targets([[400, 0], [0, 399]], undecided(2, 2)) == [0, none]
}

test "identical columns are paired in order" {
  mapping =
    select(Grid.filled_by(300, 300, (_, _) => 700), Grid(300, 300), undecided(300, 300), 400)
  expect mapping.target_of == List<FieldId?>.filled_by(300, id => id)
}

test "a tie break only decides between equal scores" {
  crossed = grid([[0, 9], [9, 0]])
  expect select(grid([[500, 500], [500, 500]]), crossed, undecided(2, 2), 400).target_of == [1, 0]
  expect select(grid([[501, 500], [500, 500]]), crossed, undecided(2, 2), 400).target_of == [0, 1]
}

test "decisions outrank scores" {
  var confirmed = undecided(2, 2), rejected = undecided(2, 2)
  confirmed.confirm(Pair { source: 0, target: 1 })
  rejected.reject(Pair { source: 0, target: 0 })
  expect targets([[900, 0], [500, 900]], confirmed) == [1, 0]
  expect targets([[900, 0], [500, 0]], rejected) == [none, 0]
}
