// Why a mean that's worked out in floats, and then rounded, stays between its block's children,
// and near their weighted mean.
import half { F16 }
import ../block { Block, is_near, weighted }
import ../cell { Cell }
import ./rounding { margin }

// Whether the block has readings, and none is infinite.
pub spec fn has_mean(block: Block) -> Bool {
  block.is_sound() and block.coverage() > 0 and block.is_finite()
}

pub proof fn f64_mean_is_right(block: Block) {
  require block.is_sound(), block.coverage() > 0

  spec rounded = F16.from_f64(if block.mean().is_nan() { 0.0 } else { block.mean() })
  claim block.surrounds(rounded) and block.averages_to(rounded)
  claim if block.is_finite() { not block.mean().is_nan() }

  if block.is_finite() {
    mean_is_between(block)
    size_is_bounded(block)
    f64_stays_near(block.mean(), block.mean_size())
  } else {
    infinities_decide(block)
    rounding.keeps_infinities(block.mean())
  }
}

pub spec fn is_size_of(mean: F64, size: F64) -> Bool {
  0.0 <= size <= 1e23 and mean.abs() <= size * 1.001 + 1e-30
}

pub proof fn size_is_bounded(block: Block) {
  require has_mean(block)
  claim is_size_of(block.mean(), block.mean_size())

  // No child's share of the sum is large enough to overflow.
  share_is_bounded(block.a)
  share_is_bounded(block.b)
  share_is_bounded(block.c)
  share_is_bounded(block.d)
  sizes_add(
    weighted(block.a),
    weighted(block.b),
    weighted(block.c),
    weighted(block.d),
    F64(block.coverage()),
  )
}

proof fn sizes_add(a: F64, b: F64, c: F64, d: F64, count: F64) {
  require a.abs() <= 1e22, b.abs() <= 1e22, c.abs() <= 1e22, d.abs() <= 1e22, 1.0 <= count <= 1e17

  spec size = (a.abs() + b.abs()) + (c.abs() + d.abs())
  claim is_size_of(((a + b) + (c + d)) / count, size / count)
}

proof fn f64_stays_near(mean: F64, size: F64) {
  require mean.abs() <= 65_505.0, is_size_of(mean, size)
  claim is_near(F16.from_f64(mean), mean, size)

  x = rounding.stand_in(mean)
  stays_near(x, mean, size)
}

pub proof fn stays_near(x: F32, mean: F64, size: F64) {
  require mean.abs() <= 65_505.0, is_size_of(mean, size)
  require (F64(x) - mean).abs() <= size * 6e-7 + 1e-15, x.abs() <= 65_506.0
  claim is_near(F16.from_f32(x), mean, size)

  rounding.error_is_small(x)
}

proof fn infinities_decide(block: Block) {
  require block.is_sound(), block.coverage() > 0, not block.is_finite()

  spec (has_up, has_down) = (block.has(F32.infinity()), block.has(-F32.infinity()))
  claim block.mean().is_nan() == (has_up and has_down)
  claim has_down or block.mean() == F64.infinity()
  claim has_up or block.mean() == -F64.infinity()

  share_is_bounded(block.a)
  share_is_bounded(block.b)
  share_is_bounded(block.c)
  share_is_bounded(block.d)
  (above, below) = (weighted(block.a) + weighted(block.b), weighted(block.c) + weighted(block.d))
  infinities_add(weighted(block.a), weighted(block.b))
  infinities_add(weighted(block.c), weighted(block.d))
  infinities_add(above, below)
  prove 1.0 <= F64(block.coverage()) <= 1e17
}

proof fn infinities_add(x: F64, y: F64) {
  spec up = F64.infinity()
  claim if x.abs() <= 1e22 and y.abs() <= 1e22 { (x + y).abs() <= 3e22 }
  claim if x.abs() == up and (y.abs() <= 3e22 or y == x) { x + y == x and y + x == x }
  claim if y.abs() == up and x.abs() <= 3e22 { x + y == y }
  claim if x.is_nan() or y.is_nan() or (x.abs() == up and y == -x) { (x + y).is_nan() }
}

proof fn share_is_bounded(cell: Cell) {
  require cell.is_sound(), cell.coverage <= 1 << 56

  spec value = cell.mean.to_f32()
  claim if value.abs() == F32.infinity() {
    weighted(cell) == F64(value)
  } else {
    weighted(cell).abs() <= 1e22
  }

  rounding.is_in_range(cell.mean)
}

pub proof fn mean_is_between(block: Block) {
  require has_mean(block)
  claim block.mean().abs() <= 65_505.0 and block.surrounds(F16.from_f64(block.mean()))

  (low, high) = extremes(block)
  mean_is_within(block, low.to_f32(), high.to_f32())
  x = rounding.stand_in(block.mean())
  is_within_margins(x, block.mean(), low.to_f32(), high.to_f32())
  rounding.stays_at_least(x, low)
  rounding.stays_at_most(x, high)
}

// Returns the smallest and the largest of the present children.
pub spec fn extremes(block: Block) -> (F16, F16) {
  opaque

  require has_mean(block)
  claim block.has(result.0.to_f32()) and block.has(result.1.to_f32())
  claim is_bounded(block, result.0.to_f32(), result.1.to_f32())

  (a, b, c, d) = (block.a.mean, block.b.mean, block.c.mean, block.d.mean)
  (low, high) = (lower(lower(a, b), lower(c, d)), higher(higher(a, b), higher(c, d)))
  rounding.is_in_range(low)
  rounding.is_in_range(high)
  (low, high)
}

spec fn lower(a: F16, b: F16) -> F16 {
  if b.to_f32().is_nan() or a.to_f32() <= b.to_f32() { a } else { b }
}

spec fn higher(a: F16, b: F16) -> F16 {
  if b.to_f32().is_nan() or a.to_f32() >= b.to_f32() { a } else { b }
}

pub spec fn is_bounded(block: Block, low: F32, high: F32) -> Bool {
  -65_504.0 <= low <= high <= 65_504.0
    and (block.a.is_nan() or low <= block.a.mean.to_f32() <= high)
    and (block.b.is_nan() or low <= block.b.mean.to_f32() <= high)
    and (block.c.is_nan() or low <= block.c.mean.to_f32() <= high)
    and (block.d.is_nan() or low <= block.d.mean.to_f32() <= high)
}

proof fn mean_is_within(block: Block, low: F32, high: F32) {
  require block.is_sound(), block.coverage() > 0, is_bounded(block, low, high)
  claim F64(low) - 1e-9 <= block.mean() <= F64(high) + 1e-9

  // Each child's share is between what the lowest and the highest would add.
  share_is_within(block.a, low, high)
  share_is_within(block.b, low, high)
  share_is_within(block.c, low, high)
  share_is_within(block.d, low, high)
  quotient_is_within(
    weighted(block.a),
    weighted(block.b),
    weighted(block.c),
    weighted(block.d),
    block.a.coverage,
    block.b.coverage,
    block.c.coverage,
    block.d.coverage,
    low,
    high,
  )
}

spec fn is_share(total: F64, weight: Int, low: F64, high: F64) -> Bool {
  0 <= weight <= 1 << 56 and low * F64(weight) <= total <= high * F64(weight)
}

proof fn share_is_within(cell: Cell, low: F32, high: F32) {
  require cell.is_sound(), cell.coverage <= 1 << 56, -65_504.0 <= low <= high <= 65_504.0
  require cell.is_nan() or low <= cell.mean.to_f32() <= high
  claim is_share(weighted(cell), cell.coverage, low, high)
}

proof fn quotient_is_within(
  a: F64,
  b: F64,
  c: F64,
  d: F64,
  p: Int,
  q: Int,
  r: Int,
  s: Int,
  low: F64,
  high: F64,
) {
  require -65_504.0 <= low <= high <= 65_504.0, p + q + r + s > 0
  require is_share(a, p, low, high),
    is_share(b, q, low, high),
    is_share(c, r, low, high),
    is_share(d, s, low, high)

  spec count = F64(p + q + r + s)
  claim low - 1e-9 <= ((a + b) + (c + d)) / count <= high + 1e-9

  // Each step keeps order, so the mean is between those of two flat blocks.
  least = (low * F64(p) + low * F64(q)) + (low * F64(r) + low * F64(s))
  most = (high * F64(p) + high * F64(q)) + (high * F64(r) + high * F64(s))
  prove least <= (a + b) + (c + d) <= most
  prove least / count <= ((a + b) + (c + d)) / count <= most / count
  flat_mean_is_near(low, p, q, r, s)
  flat_mean_is_near(high, p, q, r, s)
}

proof fn flat_mean_is_near(x: F64, p: Size, q: Size, r: Size, s: Size) {
  require x.abs() <= 65_504.0, p + q + r + s > 0

  spec total = (x * F64(p) + x * F64(q)) + (x * F64(r) + x * F64(s))
  claim x - 1e-9 <= total / F64(p + q + r + s) <= x + 1e-9
}

proof fn is_within_margins(x: F32, mean: F64, low: F32, high: F32) {
  require -65_504.0 <= low <= high <= 65_504.0, F64(low) - 1e-9 <= mean <= F64(high) + 1e-9
  require (F64(x) - mean).abs() <= mean.abs() * 5e-7 + 1e-20
  claim low - margin(low) <= x <= high + margin(high)

  prove F64(x) <= F64(high) + F64(high).abs() * 1e-6 + 2e-9 by { cases mean >= 0.0, high >= 0.0 }
  prove F64(x) >= F64(low) - F64(low).abs() * 1e-6 - 2e-9 by { cases mean >= 0.0, low >= 0.0 }
  prove F64(high + margin(high)) >= F64(high) + F64(high).abs() * 5e-5 + 4e-9
  prove F64(low - margin(low)) <= F64(low) - F64(low).abs() * 5e-5 - 4e-9
}
