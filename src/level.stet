// A level of a pyramid in memory, and how it's halved.
import half { F16 }
import ./cell { Cell, hole, pool }
import ./rows { Row }
import ./shape { Shape }

// Both lists go row by row, from the top left.
pub data Level { shape: Shape, means: List<F16>, coverage: List<Int> }
  where means.size == shape.width * shape.height and coverage.size == means.size

// Returns a hole beyond the level's edges.
pub spec fn Level.cell(self, x: Int, y: Int) -> Cell {
  if not (0 <= x < @shape.width and 0 <= y < @shape.height) { return hole }
  Cell { mean: @means[y * @shape.width + x], coverage: @coverage[y * @shape.width + x] }
}

// Returns an empty row below the level's last.
pub fn Level.row(self, y: Size) -> Row {
  if y >= @shape.height { return Row { means: [], coverage: [] } }
  (start, end) = (y * @shape.width, y * @shape.width + @shape.width)
  Row { means: @means[start..end], coverage: @coverage[start..end] }
}

// The parent of the block whose top left cell is at (2x, 2y).
pub spec fn Level.pooled(self, x: Int, y: Int) -> Cell {
  pool(
    @cell(2 * x, 2 * y),
    @cell(2 * x + 1, 2 * y),
    @cell(2 * x, 2 * y + 1),
    @cell(2 * x + 1, 2 * y + 1),
  )
}

pub spec fn Level.is_nan_block(self, x: Int, y: Int) -> Bool {
  @cell(2 * x, 2 * y).is_nan()
    and @cell(2 * x + 1, 2 * y).is_nan()
    and @cell(2 * x, 2 * y + 1).is_nan()
    and @cell(2 * x + 1, 2 * y + 1).is_nan()
}

// Returns the next coarser level.
pub fn Level.halved(self) -> Level {
  claim @shape.halves_to(result.shape)
  claim every y in 0..result.shape.height {
    every x in 0..result.shape.width { result.cell(x, y) == @pooled(x, y) }
  }

  shape = @shape.halved()
  var means = List.filled(shape.width * shape.height, F16.from_bits(0))
  var coverage = List.filled(means.size, 0)
  for y in 0..shape.height {
    (start, end) = (y * shape.width, y * shape.width + shape.width)
    rows.pool_rows(@row(2 * y), @row(2 * y + 1), edit means[start..end], edit coverage[start..end])
  }

  Level { shape, means, coverage }
}
