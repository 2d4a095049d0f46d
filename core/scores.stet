// Scores, and tables of them. They're whole numbers so that no answer depends on the order in which
// they were added up.

pub const full = 1000

// How alike two things are, in thousandths.
pub type Score = Int where 0 <= it <= full

// Returns `share` thousandths of a score.
pub fn scaled(score: Score, share: Score) -> Score { score * share / full }

// There's a cell for every pair of fields, so they're kept small.
type Cell = u16 where it <= full

pub type Grid { pub readonly rows: Size, pub readonly columns: Size, cells: List<Cell> }
  claim @cells.size == @rows * @columns

pub fn Grid.new(rows: Size, columns: Size) -> Grid {
  Grid { rows, columns, cells: List<Cell>.filled(rows * columns, 0) }
}

pub fn Grid.filled_by(rows: Size, columns: Size, score: fn(Size, Size) -> Score) -> Grid {
  var grid = Grid(rows, columns)
  for row in 0..rows {
    for column in 0..columns { grid.put(row, column, score(row, column)) }
  }

  grid
}

pub fn Grid.at(self, row: Size, column: Size) -> Score {
  require row < @rows and column < @columns
  claim never panics

  @cells[row * @columns + column]
}

pub fn Grid.put(edit self, row: Size, column: Size, score: Score) {
  require row < @rows and column < @columns

  @cells[row * @columns + column] = u16(score)
}
