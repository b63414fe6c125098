// Pools two rows of children into one row of parents.
import half { F16 }
import ./cell { Cell, hole, pool }

pub data Row { means: [F16], coverage: [Int] } where means.size == coverage.size

// Returns a hole beyond the end of the row.
pub fn Row.cell(self, x: Int) -> Cell {
  if 0 <= x < @means.size { Cell { mean: @means[x], coverage: @coverage[x] } } else { hole }
}

pub fn parent_at(upper: Row, lower: Row, x: Size) -> Cell {
  pool(upper.cell(2 * x), upper.cell(2 * x + 1), lower.cell(2 * x), lower.cell(2 * x + 1))
}

// `lower` is empty at the bottom of a level whose height is odd.
pub fn plain_pool_rows(upper: Row, lower: Row, edit means: [F16], edit coverage: [Int]) {
  require means.size == (upper.means.size + 1) / 2, coverage.size == means.size
  claim every x in 0..means.size {
    Cell { mean: means[x], coverage: coverage[x] } == parent_at(upper, lower, x)
  }

  for x in 0..means.size {
    parent = parent_at(upper, lower, x)
    means[x] = parent.mean
    coverage[x] = parent.coverage
  }
}

// Takes whole pairs of columns with no test for an edge, so that the loop is vectorized.
pub simd fn pool_rows(upper: Row, lower: Row, edit means: [F16], edit coverage: [Int]) {
  require means.size == (upper.means.size + 1) / 2, coverage.size == means.size
  claim same as plain_pool_rows

  if lower.means.size != upper.means.size {
    return plain_pool_rows(upper, lower, edit means, edit coverage)
  }

  pairs = upper.means.size / 2
  for x in 0..pairs {
    invariant means == plain_pool_rows.after(x).means
    invariant coverage == plain_pool_rows.after(x).coverage

    parent = pool(upper.at(2 * x), upper.at(2 * x + 1), lower.at(2 * x), lower.at(2 * x + 1))
    means[x] = parent.mean
    coverage[x] = parent.coverage
  }

  if pairs < means.size {
    parent = pool(upper.at(2 * pairs), hole, lower.at(2 * pairs), hole)
    means[pairs] = parent.mean
    coverage[pairs] = parent.coverage
  }
}

inline fn Row.at(self, x: Int) -> Cell { Cell { mean: @means[x], coverage: @coverage[x] } }
