// Pools two rows of children into one row of parents. Rows stay as they are in the files.
import half { F16 }
import ./block { Block }
import ./cell { Cell, hole, pool }

// How a row stores its coverage counts, and the bytes that each takes. An original raster has none,
// since each of its real cells covers only itself.
pub table Counts | size: Size {
  implied        | 0
  narrow         | 1
  wide           | 8
}

// The means are little-endian half floats, and a wide count has the bits of an Int.
pub data Row { kind: Counts, means: [u8], counts: [u8] } where is_row(kind, means.size, counts.size)

pub inline fn is_row(kind: Counts, means_size: Size, counts_size: Size) -> Bool {
  means_size % 2 == 0
    and counts_size == match kind {
      :implied => 0
      :narrow => means_size / 2
      :wide => 4 * means_size
    }
}

pub inline fn Row.width(self) -> Size { @means.size / 2 }

// Returns a hole beyond the end of the row.
pub fn Row.cell(self, x: Int) -> Cell {
  if 0 <= x < @width() { @at(x, @kind) } else { hole }
}

// Whether each cell is sound, and covers no more than `most` real cells.
pub spec fn Row.is_sound_up_to(self, most: Int) -> Bool {
  every x in 0..@width() { @cell(x).is_sound() and @cell(x).coverage <= most }
}

pub inline fn Row.columns(self, left: Size, right: Size) -> Row {
  require left <= right <= @width()

  Row {
    kind: @kind,
    means: @means[2 * left..2 * right],
    counts: @counts[left * @kind.size..right * @kind.size],
  }
}

// A loop passes the row's kind as a literal, so that it isn't tested for each cell.
inline fn Row.at(self, x: Int, kind: Counts) -> Cell {
  require kind == @kind, 0 <= x < @width()

  mean = F16.from_bits(@means.load_le16(2 * x))
  match kind {
    :implied => Cell.original(mean)
    :narrow => Cell { mean, coverage: @counts[x] }
    :wide => Cell { mean, coverage: Int.wrap(@counts.load_le64(8 * x)) }
  }
}

inline fn Counts.holds(self, count: Int) -> Bool { self is :wide or 0 <= count <= 255 }

// The caller checks that the count fits. A guard here would keep loops from being vectorized.
inline fn store(kind: Counts, edit means: [u8], edit counts: [u8], x: Int, cell: Cell) {
  require kind != :implied, is_row(kind, means.size, counts.size), 0 <= x < means.size / 2
  claim if kind.holds(cell.coverage) { Row { kind, means, counts }.cell(x) == cell }
  claim every i in 0..x {
    Row { kind, means, counts }.cell(i)
      == Row { kind, means: old means, counts: old counts }.cell(i)
  }

  means.store_le16(2 * x, cell.mean.bits())
  if kind is :wide {
    counts.store_le64(8 * x, u64.wrap(cell.coverage))
  } else {
    counts[x] = u8.wrap(cell.coverage)
  }
}

pub fn parent_at(upper: Row, lower: Row, x: Size) -> Cell {
  claim block_at(upper, lower, x).pools_to(result)

  pool(upper.cell(2 * x), upper.cell(2 * x + 1), lower.cell(2 * x), lower.cell(2 * x + 1))
}

// The children of parent x.
pub spec fn block_at(upper: Row, lower: Row, x: Int) -> Block {
  Block {
    a: upper.cell(2 * x),
    b: upper.cell(2 * x + 1),
    c: lower.cell(2 * x),
    d: lower.cell(2 * x + 1),
  }
}

// Whether the first `count` cells of `parents` keep the rules.
pub spec fn are_pooled(upper: Row, lower: Row, parents: Row, count: Int) -> Bool {
  require 0 <= count <= parents.width()

  every x in 0..count { block_at(upper, lower, x).pools_to(parents.cell(x)) }
}

// Whether every parent's count can be stored as this kind.
pub spec fn counts_fit(upper: Row, lower: Row, kind: Counts) -> Bool {
  kind is :wide or (upper.is_sound_up_to(63) and lower.is_sound_up_to(63))
}

// Whether buffers of these sizes are right for the parents of a row.
pub inline fn fits_parents(upper: Row, kind: Counts, means_size: Size, counts_size: Size) -> Bool {
  kind != :implied
    and is_row(kind, means_size, counts_size)
    and means_size / 2 == (upper.width() + 1) / 2
}

// `lower` is empty at the bottom of a level whose height is odd.
pub fn plain_pool_rows(upper: Row, lower: Row, kind: Counts, edit means: [u8], edit counts: [u8]) {
  require fits_parents(upper, kind, means.size, counts.size)
  proved require counts_fit(upper, lower, kind)
  claim never panics
  claim every x in 0..means.size / 2 {
    Row { kind, means, counts }.cell(x) == parent_at(upper, lower, x)
  }

  for x in 0..means.size / 2 {
    parent = parent_at(upper, lower, x)
    if not kind.holds(parent.coverage) { panic("a count doesn't fit in a byte") }
    store(kind, edit means, edit counts, x, parent)
  }
}

// Has a vector loop for each pair of kinds that a pyramid has.
pub simd fn pool_rows(upper: Row, lower: Row, kind: Counts, edit means: [u8], edit counts: [u8]) {
  require fits_parents(upper, kind, means.size, counts.size)
  proved require counts_fit(upper, lower, kind)
  claim never panics
  claim same as plain_pool_rows
  claim are_pooled(upper, lower, Row { kind, means, counts }, means.size / 2)

  match (upper.kind, kind) {
    (:implied, :narrow) => pool_pairs(upper, lower, :narrow, edit means, edit counts, :implied)
    (:narrow, :narrow) => pool_pairs(upper, lower, :narrow, edit means, edit counts, :narrow)
    (:narrow, :wide) => pool_pairs(upper, lower, :wide, edit means, edit counts, :narrow)
    (:wide, :wide) => pool_pairs(upper, lower, :wide, edit means, edit counts, :wide)
    else => plain_pool_rows(upper, lower, kind, edit means, edit counts)
  }
}

// Takes whole pairs of columns with no test for an edge, so that the loop is vectorized.
inline fn pool_pairs(
  upper: Row,
  lower: Row,
  kind: Counts,
  edit means: [u8],
  edit counts: [u8],
  from: Counts,
) {
  require fits_parents(upper, kind, means.size, counts.size)
  proved require counts_fit(upper, lower, kind)
  claim never panics
  claim same as plain_pool_rows
  claim every x in 0..means.size / 2 {
    Row { kind, means, counts }.cell(x) == parent_at(upper, lower, x)
  }

  if upper.kind != from or lower.kind != from or lower.width() != upper.width() {
    return plain_pool_rows(upper, lower, kind, edit means, edit counts)
  }

  pairs = upper.width() / 2
  var all_fit = true
  for x in 0..pairs {
    invariant all_fit == plain_pool_rows.reaches(x)
    invariant means == plain_pool_rows.after(x).means
    invariant counts == plain_pool_rows.after(x).counts
    invariant if all_fit {
      every i in 0..x {
        Row { kind, means, counts }.cell(i) == parent_at(upper, lower, i)
      }
    }

    parent = pool(
      upper.at(2 * x, from),
      upper.at(2 * x + 1, from),
      lower.at(2 * x, from),
      lower.at(2 * x + 1, from),
    )
    prove parent == parent_at(upper, lower, x)
    prove plain_pool_rows.reaches(x + 1)
    all_fit &= kind.holds(parent.coverage)
    store(kind, edit means, edit counts, x, parent)
  }

  if pairs < means.size / 2 {
    parent = pool(upper.at(2 * pairs, from), hole, lower.at(2 * pairs, from), hole)
    prove parent == parent_at(upper, lower, pairs)
    prove plain_pool_rows.reaches(pairs + 1)
    all_fit &= kind.holds(parent.coverage)
    store(kind, edit means, edit counts, pairs, parent)
  }

  if not all_fit { panic("a count doesn't fit in a byte") }
}
