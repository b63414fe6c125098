// Why a mean that's worked out in 32-bit floats keeps the rules too. This takes the worst case of
// each rounding, so it needs no more of the sums than that they're finite.
import half { F16 }
import ../block { Block, weighted }
import ../cell { Cell, hole }
import ./averaging { has_mean }
import ./rounding { margin }

pub spec fn total_of(cell: Cell) -> F32 {
  if cell.coverage == 0 { 0.0 } else { cell.mean.to_f32() * F32(cell.coverage) }
}

// Adds up each column first.
pub spec fn sum(a: F32, b: F32, c: F32, d: F32) -> F32 { (a + c) + (b + d) }

pub spec fn parent_of(total: F32, coverage: Int) -> Cell {
  opaque

  require 0 <= coverage <= 255

  Cell {
    mean: if coverage == 0 { hole.mean } else { F16.from_f32(total / F32(coverage)) },
    coverage,
  }
}

pub proof fn one_reading_is_its_total(cell: Cell) {
  require cell.coverage == 1
  claim identical(total_of(cell), cell.mean.to_f32())

  factor_drops(cell.mean.to_f32(), u8(cell.coverage))
}

proof fn factor_drops(x: F32, count: u8) {
  require count == 1
  claim identical(x * F32(count), x)

  prove identical(x * 1.0, x)
}

spec fn block_total(block: Block) -> F32 {
  sum(total_of(block.a), total_of(block.b), total_of(block.c), total_of(block.d))
}

pub proof fn f32_mean_is_right(block: Block) {
  require 0 <= block.coverage() <= 255, block_total(block).is_finite()

  spec parent = parent_of(block_total(block), block.coverage())
  claim block.pools_to(parent)

  unfold block.pools_to(parent)
  if block.is_sound() and block.coverage() > 0 {
    has_no_infinity(block)
    x = block_total(block) / F32(block.coverage())
    is_between(block)
    averaging.mean_is_between(block)
    averaging.size_is_bounded(block)
    is_close(block)
    averaging.stays_near(x, block.mean(), block.mean_size())
  }
}

spec fn is_narrow(cell: Cell) -> Bool { cell.is_sound() and cell.coverage <= 255 }

proof fn has_no_infinity(block: Block) {
  require block.is_sound(), block.coverage() <= 255, block_total(block).is_finite()
  claim block.is_finite()

  parts_are_finite(total_of(block.a), total_of(block.b), total_of(block.c), total_of(block.d))

  // An infinite child would have made its own total infinite.
  reading_is_finite(block.a)
  reading_is_finite(block.b)
  reading_is_finite(block.c)
  reading_is_finite(block.d)
}

proof fn parts_are_finite(a: F32, b: F32, c: F32, d: F32) {
  require sum(a, b, c, d).is_finite()
  claim a.is_finite() and b.is_finite() and c.is_finite() and d.is_finite()
}

proof fn reading_is_finite(cell: Cell) {
  require is_narrow(cell), total_of(cell).is_finite()
  claim cell.mean.to_f32().abs() != F32.infinity()
}

proof fn is_between(block: Block) {
  require has_mean(block), block.coverage() <= 255

  spec x = block_total(block) / F32(block.coverage())
  claim x.abs() <= 65_506.0 and block.surrounds(F16.from_f32(x))

  (low, high) = averaging.extremes(block)
  (least, most) = (low.to_f32(), high.to_f32())

  // Each child's share is between what the lowest and the highest would add.
  share_is_within(block.a, least, most)
  share_is_within(block.b, least, most)
  share_is_within(block.c, least, most)
  share_is_within(block.d, least, most)
  quotient_is_within(
    total_of(block.a),
    total_of(block.b),
    total_of(block.c),
    total_of(block.d),
    block.a.coverage,
    block.b.coverage,
    block.c.coverage,
    block.d.coverage,
    least,
    most,
  )
  rounding.stays_at_least(x, low)
  rounding.stays_at_most(x, high)
}

spec fn is_share(total: F32, weight: Int, low: F32, high: F32) -> Bool {
  0 <= weight <= 255 and low * F32(weight) <= total <= high * F32(weight)
}

proof fn share_is_within(cell: Cell, low: F32, high: F32) {
  require is_narrow(cell), -65_504.0 <= low <= high <= 65_504.0
  require cell.is_nan() or low <= cell.mean.to_f32() <= high
  claim is_share(total_of(cell), cell.coverage, low, high)
}

proof fn quotient_is_within(
  a: F32,
  b: F32,
  c: F32,
  d: F32,
  p: Int,
  q: Int,
  r: Int,
  s: Int,
  low: F32,
  high: F32,
) {
  require -65_504.0 <= low <= high <= 65_504.0, p + q + r + s > 0
  require is_share(a, p, low, high), is_share(b, q, low, high)
  require is_share(c, r, low, high), is_share(d, s, low, high)

  spec count = F32(p + q + r + s)
  claim low - margin(low) <= sum(a, b, c, d) / count <= high + margin(high)
  claim (sum(a, b, c, d) / count).abs() <= 65_506.0

  // Each step keeps order, so the mean is between those of two flat blocks.
  least = sum(low * F32(p), low * F32(q), low * F32(r), low * F32(s))
  most = sum(high * F32(p), high * F32(q), high * F32(r), high * F32(s))
  sum_keeps_order(low * F32(p), low * F32(q), low * F32(r), low * F32(s), a, b, c, d)
  sum_keeps_order(a, b, c, d, high * F32(p), high * F32(q), high * F32(r), high * F32(s))
  prove least / count <= sum(a, b, c, d) / count <= most / count
  flat_mean_is_near(low, u8(p), u8(q), u8(r), u8(s))
  flat_mean_is_near(high, u8(p), u8(q), u8(r), u8(s))
}

proof fn sum_keeps_order(a: F32, b: F32, c: F32, d: F32, w: F32, x: F32, y: F32, z: F32) {
  require -2e7 <= a <= w <= 2e7, -2e7 <= b <= x <= 2e7, -2e7 <= c <= y <= 2e7, -2e7 <= d <= z <= 2e7
  claim -1e8 <= sum(a, b, c, d) <= sum(w, x, y, z) <= 1e8

  prove a + c <= w + y  // left
  prove b + d <= x + z  // right
}

proof fn flat_mean_is_near(x: F32, p: u8, q: u8, r: u8, s: u8) {
  require x.abs() <= 65_504.0, p + q + r + s > 0

  spec mean = sum(x * F32(p), x * F32(q), x * F32(r), x * F32(s)) / F32(p + q + r + s)
  claim x - margin(x) <= mean <= x + margin(x)
  claim mean.abs() <= 65_506.0
}

// A value that's worked out in 32-bit floats, the same in 64-bit floats, and the sum of the sizes
// of its terms.
spec data Tracked { rounded: F32, exact: F64, size: F64 }

spec fn Tracked.is_within(self, error: F64, least: F64, largest: F64) -> Bool {
  0.0 <= @size <= largest
    and -@size - @size * error - least <= @exact <= @size + @size * error + least
    and @exact - @size * error - least <= F64(@rounded) <= @exact + @size * error + least
}

spec fn Tracked.plus(self, other: Tracked) -> Tracked {
  Tracked {
    rounded: @rounded + other.rounded,
    exact: @exact + other.exact,
    size: @size + other.size,
  }
}

spec fn tracked(cell: Cell) -> Tracked {
  Tracked { rounded: total_of(cell), exact: weighted(cell), size: weighted(cell).abs() }
}

proof fn is_close(block: Block) {
  require has_mean(block), block.coverage() <= 255

  spec x = block_total(block) / F32(block.coverage())
  claim (F64(x) - block.mean()).abs() <= block.mean_size() * 6e-7 + 1e-15

  // Each product, each addition and the division adds at most one rounding.
  product_is_close(block.a)
  product_is_close(block.b)
  product_is_close(block.c)
  product_is_close(block.d)
  mean_is_close(
    tracked(block.a),
    tracked(block.b),
    tracked(block.c),
    tracked(block.d),
    u8(block.coverage()),
  )
}

proof fn product_is_close(cell: Cell) {
  require is_narrow(cell), cell.is_nan() or cell.mean.to_f32().is_finite()
  claim tracked(cell).is_within(1e-7, 1e-30, 2e7)

  rounding.is_in_range(cell.mean)
  if not cell.is_nan() { count_is_exact(u8(cell.coverage)) }
}

proof fn count_is_exact(count: u8) { claim F64(F32(count)) == F64(count) }

proof fn mean_is_close(a: Tracked, b: Tracked, c: Tracked, d: Tracked, count: u8) {
  require a.is_within(1e-7, 1e-30, 2e7),
    b.is_within(1e-7, 1e-30, 2e7),
    c.is_within(1e-7, 1e-30, 2e7),
    d.is_within(1e-7, 1e-30, 2e7),
    count > 0

  spec by_rows = a.plus(b).plus(c.plus(d))
  spec x = sum(a.rounded, b.rounded, c.rounded, d.rounded) / F32(count)
  claim (F64(x) - by_rows.exact / F64(count)).abs() <= by_rows.size / F64(count) * 6e-7 + 1e-15

  column_is_close(a, c)  // left
  column_is_close(b, d)  // right
  total_is_close(a.plus(c), b.plus(d))
  order_hardly_matters(a, b, c, d)
  quotient_is_close(
    sum(a.rounded, b.rounded, c.rounded, d.rounded),
    by_rows.exact,
    by_rows.size,
    count,
  )
}

proof fn column_is_close(x: Tracked, y: Tracked) {
  require x.is_within(1e-7, 1e-30, 2e7), y.is_within(1e-7, 1e-30, 2e7)
  claim x.plus(y).is_within(2e-7, 1e-28, 5e7) by {
    cases x.rounded + y.rounded >= 0.0, x.exact + y.exact >= 0.0, x.exact >= 0.0, y.exact >= 0.0
  }
}

proof fn total_is_close(x: Tracked, y: Tracked) {
  require x.is_within(2e-7, 1e-28, 5e7), y.is_within(2e-7, 1e-28, 5e7)
  claim x.plus(y).is_within(3e-7, 1e-26, 1e8) by {
    cases x.rounded + y.rounded >= 0.0, x.exact + y.exact >= 0.0, x.exact >= 0.0, y.exact >= 0.0
  }
}

proof fn order_hardly_matters(a: Tracked, b: Tracked, c: Tracked, d: Tracked) {
  spec (by_rows, by_columns) = (a.plus(b).plus(c.plus(d)), a.plus(c).plus(b.plus(d)))

  require a.is_within(1e-7, 1e-30, 2e7),
    b.is_within(1e-7, 1e-30, 2e7),
    c.is_within(1e-7, 1e-30, 2e7),
    d.is_within(1e-7, 1e-30, 2e7)
  require by_columns.is_within(3e-7, 1e-26, 1e8)

  claim Tracked { ..by_rows, rounded: by_columns.rounded }.is_within(4e-7, 1e-24, 1e8)

  slack = by_rows.size * 1e-12 + 1e-35
  prove 0.0 <= by_rows.size <= 1e8
  prove by_rows.size - slack <= by_columns.size <= by_rows.size + slack
  regrouping_is_close(a.exact, b.exact, c.exact, d.exact, by_rows.size * 2.0 + 1e-29)
  is_still_within(by_columns, Tracked { ..by_rows, rounded: by_columns.rounded })
}

proof fn regrouping_is_close(a: F64, b: F64, c: F64, d: F64, most: F64) {
  require 0.0 <= most <= 1e9,
    -most <= a <= most,
    -most <= b <= most,
    -most <= c <= most,
    -most <= d <= most

  spec (by_rows, slack) = ((a + b) + (c + d), most * 1e-13 + 1e-25)
  claim by_rows - slack <= (a + c) + (b + d) <= by_rows + slack by {
    cases a + b >= 0.0,
      c + d >= 0.0,
      a + c >= 0.0,
      b + d >= 0.0,
      by_rows >= 0.0,
      (a + c) + (b + d) >= 0.0
  }
}

proof fn is_still_within(x: Tracked, y: Tracked) {
  spec slack = y.size * 1e-12 + 1e-35

  require x.is_within(3e-7, 1e-26, 1e8), x.rounded == y.rounded, 0.0 <= y.size <= 1e8
  require y.size - slack <= x.size <= y.size + slack, y.exact.abs() <= 1e9

  spec drift = (y.size * 2.0 + 1e-29) * 1e-13 + 1e-25

  require y.exact - drift <= x.exact <= y.exact + drift

  claim y.is_within(4e-7, 1e-24, 1e8) by { cases x.exact >= 0.0, y.exact >= 0.0 }
}

proof fn quotient_is_close(total: F32, exact: F64, size: F64, count: u8) {
  require Tracked { rounded: total, exact, size }.is_within(4e-7, 1e-24, 1e8), count > 0

  spec error = F64(total / F32(count)) - exact / F64(count)
  claim error.abs() <= size / F64(count) * 6e-7 + 1e-15 by {
    cases total >= 0.0, exact >= 0.0, error >= 0.0
  }
}
