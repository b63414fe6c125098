// Pools the first levels in 32-bit floats, 16 parents at a time, wherever that can't change a bit.
//
// A half float times a one-byte count has at most 19 bits, so it's exact in an F32. A block's sum
// usually is too, and each addition is checked. Dividing an exact sum rounds once, and narrowing
// the quotient rounds again, which could only matter if the quotient had been rounded onto the
// midpoint of two half floats. But a midpoint has 12 bits, so its product with the count is an F32
// too, and any other F32 sum is too far from that for its quotient to round there.
//
// That argument is only tested. What's proved is that these parents keep the rules of block.stet.
part proofs/lanes

import half { F16 }
import ./cell { Cell, hole }
import ./proofs/quick_means
import ./rows { Counts, Row, are_pooled, fits_parents }

const lanes = 16
const span = 2 * lanes  // the children in each row beneath them

// After a sum that isn't exact, this many parents are pooled in 64-bit floats.
const detour = 64

pub fn pool_rows(upper: Row, lower: Row, kind: Counts, edit means: [u8], edit counts: [u8]) {
  require fits_parents(upper, kind, means.size, counts.size)
  proved require rows.counts_fit(upper, lower, kind)
  claim never panics
  claim are_pooled(upper, lower, Row { kind, means, counts }, means.size / 2)
  tested claim every x in 0..means.size / 2 {
    Row { kind, means, counts }.cell(x) == rows.parent_at(upper, lower, x)
  }

  is_pair = lower.kind == upper.kind and lower.width() == upper.width()
  if not is_pair or upper.width() < span or upper.kind is :wide or kind is :wide {
    return rows.pool_rows(upper, lower, kind, edit means, edit counts)
  }

  var x: Size = 0
  while x < counts.size {
    invariant x <= counts.size and are_pooled(upper, lower, Row { kind, means, counts }, x)

    x = pool_while_exact(upper, lower, x, edit means, edit counts)
    end = min(x + detour, counts.size)
    (left, right) = (min(2 * x, upper.width()), min(2 * end, upper.width()))
    rows.pool_rows(
      upper.columns(left, right),
      lower.columns(left, right),
      kind,
      edit means[2 * x..2 * end],
      edit counts[x..end],
    )
    x = end
  }
}

// Pools whole groups from parent `start` on, and returns the first parent that it hasn't pooled.
simd fn pool_while_exact(
  upper: Row,
  lower: Row,
  start: Size,
  edit means: [u8],
  edit counts: [u8],
) -> Size {
  require lower.kind == upper.kind, lower.means.size == upper.means.size, upper.kind != :wide
  require fits_parents(upper, :narrow, means.size, counts.size)
  proved require start <= counts.size
  proved require are_pooled(upper, lower, Row { kind: :narrow, means, counts }, start)
  claim start <= result <= counts.size
  claim are_pooled(upper, lower, Row { kind: :narrow, means, counts }, result)

  var x = start
  if upper.kind is :implied {
    while 4 * (x + lanes) <= upper.means.size {
      invariant are_pooled(upper, lower, Row { kind: :narrow, means, counts }, x)

      (above, below) = (originals(upper, 2 * x), originals(lower, 2 * x))
      if not pool_group(above, below, x, edit means, edit counts) { break }
      proof group_is_pooled(upper, lower, above, below, Row { kind: :narrow, means, counts }, x)
      x += lanes
    }
  } else {
    while 4 * (x + lanes) <= upper.means.size {
      // This is as in the loop above.
      invariant are_pooled(upper, lower, Row { kind: :narrow, means, counts }, x)

      (above, below) = (counted(upper, 2 * x), counted(lower, 2 * x))
      if not pool_group(above, below, x, edit means, edit counts) { break }
      proof group_is_pooled(upper, lower, above, below, Row { kind: :narrow, means, counts }, x)
      x += lanes
    }
  }

  x
}

// One row's children of a group of parents. A total is a mean times its count, or 0 for a hole.
data Children { totals: [F32; span], counts: [Count; span] }
type Count = i32 where 0 <= it <= 255

inline fn means_at(row: Row, x: Size) -> [F32; span] {
  require 2 * (x + span) <= row.means.size
  claim every k in 0..span { identical(result[k], row.cell(x + k).mean.to_f32()) }

  // With AVX2, one loop over the whole span would convert a lane at a time.
  var means = [F32(0); span]
  for side in 0..2 {
    var part = [F32(0); lanes]
    for k in 0..lanes {
      part[k] = F16.from_bits(row.means.load_le16(2 * (x + side * lanes + k))).to_f32()
    }

    for k in 0..lanes { means[side * lanes + k] = part[k] }
  }

  means
}

inline fn originals(row: Row, x: Size) -> Children {
  require 2 * (x + span) <= row.means.size
  claim if row.kind is :implied { result.are_from(row, x) }

  means = means_at(row, x)
  var totals = [F32(0); span], counts = [Count(0); span]
  for k in 0..span {
    totals[k] = if means[k].is_nan() { 0.0 } else { means[k] }
    counts[k] = if means[k].is_nan() { 0 } else { 1 }
  }

  proof if row.kind is :implied {
    prove every k in 0..span { is_child(row.cell(x + k), totals[k], counts[k]) } by {
      original_is_child(row, x + k)
    }
  }

  Children { totals, counts }
}

inline fn counted(row: Row, x: Size) -> Children {
  require 2 * (x + span) <= row.means.size, x + span <= row.counts.size
  claim if row.kind is :narrow { result.are_from(row, x) }

  means = means_at(row, x)
  var totals = [F32(0); span], counts = [Count(0); span]
  for k in 0..span { counts[k] = row.counts[x + k] }
  for k in 0..span {
    totals[k] = if counts[k] == 0 { 0.0 } else { means[k] * F32(counts[k]) }
  }

  Children { totals, counts }
}

// Writes the parents from `x` on, or returns false if any of them needs more than an F32 or a byte.
inline fn pool_group(
  upper: Children,
  lower: Children,
  x: Size,
  edit means: [u8],
  edit counts: [u8],
) -> Bool {
  require x + lanes <= counts.size, means.size == 2 * counts.size
  claim if result {
    every k in 0..lanes {
      is_lane(Row { kind: :narrow, means, counts }.cell(x + k), upper, lower, k)
    }
  }

  claim every i in 0..x {
    Row { kind: :narrow, means, counts }.cell(i)
      == Row { kind: :narrow, means: old means, counts: old counts }.cell(i)
  }

  var columns = [F32(0); span], column_counts = [i32(0); span], inexact: u32 = 0
  for k in 0..span {
    columns[k] = upper.totals[k] + lower.totals[k]
    column_counts[k] = upper.counts[k] + lower.counts[k]
    inexact |= if is_exact(upper.totals[k], lower.totals[k]) { 0 } else { u32(1) << k }
  }

  var totals = [F32(0); lanes], coverage = [i32(0); lanes]
  for k in 0..lanes {
    invariant every j in 0..k {
      identical(totals[j], lane_total(upper, lower, j))
        and coverage[j] == lane_coverage(upper, lower, j)
    }

    invariant if inexact == 0 {
      every j in 0..k { totals[j].is_finite() and coverage[j] <= 255 }
    }

    totals[k] = columns[2 * k] + columns[2 * k + 1]
    coverage[k] = column_counts[2 * k] + column_counts[2 * k + 1]
    inexact |= if is_exact(columns[2 * k], columns[2 * k + 1]) & (coverage[k] <= 255) {
      0
    } else {
      u32(1) << k
    }
  }

  if inexact != 0 { return false }
  for k in 0..lanes {
    invariant every i in 0..2 * x { means[i] == (old means)[i] }
    invariant every j in 0..k {
      means.load_le16(2 * (x + j)) == quick_means.parent_of(totals[j], coverage[j]).mean.bits()
    }

    mean = F16.from_f32(totals[k] / F32(coverage[k]))
    means.store_le16(2 * (x + k), if coverage[k] == 0 { hole.mean.bits() } else { mean.bits() })
  }

  for k in 0..lanes { counts[x + k] = u8(coverage[k]) }
  true
}

// Whether a + b is finite and isn't rounded. Taking the larger one from the sum is always exact.
inline fn is_exact(a: F32, b: F32) -> Bool { (a + b - a == b) & (a + b - b == a) }
