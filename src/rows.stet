// Pools two rows of children into one row of parents.
import half { F16 }
import ./cell { Cell, hole, pool }

pub data Row { means: [F16], coverage: [Int] } where means.size == coverage.size

// Returns a hole beyond the end of the row.
pub fn Row.cell(self, x: Int) -> Cell {
  if 0 <= x < @means.size { Cell { mean: @means[x], coverage: @coverage[x] } } else { hole }
}

pub fn parent_at(upper: Row, lower: Row, x: Size) -> Cell {
  pool(upper.cell(2 * x), upper.cell(2 * x + 1), lower.cell(2 * x), lower.cell(2 * x + 1))
}

// `lower` is empty at the bottom of a level whose height is odd.
pub fn plain_pool_rows(upper: Row, lower: Row, edit means: [F16], edit coverage: [Int]) {
  require means.size == (upper.means.size + 1) / 2, coverage.size == means.size
  claim every x in 0..means.size {
    Cell { mean: means[x], coverage: coverage[x] } == parent_at(upper, lower, x)
  }

  for x in 0..means.size {
    parent = parent_at(upper, lower, x)
    means[x] = parent.mean
    coverage[x] = parent.coverage
  }
}

// Takes whole pairs of columns with no test for an edge, so that the loop is vectorized.
pub simd fn pool_rows(upper: Row, lower: Row, edit means: [F16], edit coverage: [Int]) {
  require means.size == (upper.means.size + 1) / 2, coverage.size == means.size
  claim same as plain_pool_rows

  if lower.means.size != upper.means.size {
    return plain_pool_rows(upper, lower, edit means, edit coverage)
  }

  pairs = upper.means.size / 2
  for x in 0..pairs {
    invariant means == plain_pool_rows.after(x).means
    invariant coverage == plain_pool_rows.after(x).coverage

    parent = pool(upper.at(2 * x), upper.at(2 * x + 1), lower.at(2 * x), lower.at(2 * x + 1))
    means[x] = parent.mean
    coverage[x] = parent.coverage
  }

  if pairs < means.size {
    parent = pool(upper.at(2 * pairs), hole, lower.at(2 * pairs), hole)
    means[pairs] = parent.mean
    coverage[pairs] = parent.coverage
  }
}

inline fn Row.at(self, x: Int) -> Cell { Cell { mean: @means[x], coverage: @coverage[x] } }

// Like `pool_rows`, for two rows of the original raster, which are little-endian half floats.
pub simd fn pool_original_rows(upper: [u8], lower: [u8], edit means: [F16], edit coverage: [Int]) {
  require means.size == (upper.size / 2 + 1) / 2, coverage.size == means.size
  claim every x in 0..means.size {
    Cell { mean: means[x], coverage: coverage[x] } == original_parent_at(upper, lower, x)
  }

  pairs = min(upper.size, lower.size) / 4
  for x in 0..pairs {
    parent = pool(
      original_at(upper, 2 * x),
      original_at(upper, 2 * x + 1),
      original_at(lower, 2 * x),
      original_at(lower, 2 * x + 1),
    )
    means[x] = parent.mean
    coverage[x] = parent.coverage
  }

  // These are the blocks that cross an edge.
  for x in pairs..means.size {
    parent = original_parent_at(upper, lower, x)
    means[x] = parent.mean
    coverage[x] = parent.coverage
  }
}

pub fn original_parent_at(upper: [u8], lower: [u8], x: Size) -> Cell {
  pool(
    original_cell(upper, 2 * x),
    original_cell(upper, 2 * x + 1),
    original_cell(lower, 2 * x),
    original_cell(lower, 2 * x + 1),
  )
}

// Returns a hole beyond the end of the row.
fn original_cell(row: [u8], x: Int) -> Cell {
  if 0 <= x < row.size / 2 { original_at(row, x) } else { hole }
}

inline fn original_at(row: [u8], x: Int) -> Cell {
  Cell.original(F16.from_bits(row.load_le16(2 * x)))
}
