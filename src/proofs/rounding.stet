// What the proofs need to know about rounding to a half float. None of this is in the built tool.
//
// The prover reads the conversions' bits, which shows that rounding keeps order. For the rest, the
// compiler tries all 65,536 half floats.
import half { F16 }

const sign = 0x8000_0000
const infinity = 0x7f80_0000
const least_normal = 0x3880_0000  // 2^-14, the least half float that has all 11 bits

// Whatever is this near to a half float rounds to it, with room to spare.
pub fn margin(value: F32) -> F32 { value.abs() * 6e-5 + 5e-9 }

pub proof fn is_in_range(value: F16) {
  claim if value.to_f32().is_finite() { value.to_f32().abs() <= 65_504.0 }

  was_tried(value.bits())
}

pub proof fn infinity_has_its_bits(bits: u16) {
  claim (F16.from_bits(bits).to_f32().abs() == F32.infinity()) == (bits & 0x7fff == 0x7c00)

  was_tried(bits)
}

// A number that's hardly above a half float isn't rounded to a higher one.
pub proof fn stays_at_most(x: F32, limit: F16) {
  spec edge = limit.to_f32() + margin(limit.to_f32())

  require limit.to_f32().is_finite(), x <= edge

  claim F16.from_f32(x).to_f32() <= limit.to_f32()

  was_tried(limit.bits())
  keeps_order(x, edge)
}

pub proof fn stays_at_least(x: F32, limit: F16) {
  spec edge = limit.to_f32() - margin(limit.to_f32())

  require limit.to_f32().is_finite(), x >= edge

  claim F16.from_f32(x).to_f32() >= limit.to_f32()

  was_tried(limit.bits())
  keeps_order(edge, x)
}

pub proof fn keeps_infinities(x: F64) {
  claim if x.abs() == F64.infinity() { F64(F16.from_f64(x).to_f32()) == x }
  claim F16.from_f64(0.0).to_f32() == 0.0
}

pub spec fn is_small_error(rounded: F32, x: F32) -> Bool {
  (F64(rounded) - F64(x)).abs() <= F64(x).abs() / 2047.99 + 3.01e-8
}

// The library only says this up to the largest half float, and a mean may stray just past that.
pub proof fn error_is_small(x: F32) {
  require x.abs() <= 65_506.0
  claim is_small_error(F16.from_f32(x).to_f32(), x)

  if x.abs() <= 65_504.0 {
    rounding_is_small(F16.from_f32(x).to_f32(), x)
  } else {
    largest = F16.from_bits(if x > 0.0 { 0x7bff } else { 0xfbff })
    prove largest.to_f32() == if x > 0.0 { 65_504.0 } else { -65_504.0 }
    stays_at_least(x, largest)
    stays_at_most(x, largest)
  }
}

proof fn rounding_is_small(rounded: F32, x: F32) {
  require x.abs() <= 65_506.0
  require if x.abs() <= 65_504.0 {
    half.is_rounding(rounded, x, 65_504.0, 2048.0, 3e-8)
  } else {
    rounded == if x > 0.0 { 65_504.0 } else { -65_504.0 }
  }

  claim is_small_error(rounded, x) by { cases x.abs() <= 65_504.0, rounded - x >= 0.0, x >= 0.0 }
}

// An F32 that rounds to the same half float as x: the nearest one, or one that's next to that.
pub spec fn stand_in(x: F64) -> F32 {
  opaque

  require x.abs() <= 1e6
  claim F16.from_f32(result) == F16.from_f64(x)
  claim (F64(result) - x).abs() <= x.abs() * 5e-7 + 1e-20

  nearest = F32(x)
  neighbors_are_near(nearest)
  if F16.from_f32(nearest) == F16.from_f64(x) { return nearest }
  further = F32.from_bits(nearest.bits() +% 1)
  if F16.from_f32(further) == F16.from_f64(x) {
    further
  } else {
    F32.from_bits(nearest.bits() -% 1)
  }
}

proof fn neighbors_are_near(x: F32) {
  require x.abs() <= 1e6

  spec reach = x.abs() * 2.5e-7 + 1e-30
  claim x - reach <= F32.from_bits(x.bits() +% 1) <= x + reach
  claim x == 0.0 or x - reach <= F32.from_bits(x.bits() -% 1) <= x + reach

  prove x - reach < x < x + reach
}

spec fn rounded(x: F32) -> F32 { F32.from_half_bits(x.half_bits()) }
spec fn size(x: F32) -> F32 { F32.from_bits(x.bits() & 0x7fff_ffff) }
spec fn has_sign(x: F32) -> Bool { x.bits() >= sign }

proof fn keeps_order(x: F32, y: F32) {
  require x <= y
  claim rounded(x) <= rounded(y)

  keeps_sign(x)
  keeps_sign(y)

  // Both are positive, or both are negative, or they're 0 and -0.
  if not has_sign(x) and not has_sign(y) { sizes_keep_order(size(x), size(y)) }
  if has_sign(x) and has_sign(y) { sizes_keep_order(size(y), size(x)) }
  if not has_sign(x) and has_sign(y) { keeps_zero(size(x)) }
}

proof fn keeps_zero(x: F32) {
  require x.bits() == 0
  claim rounded(x) == 0.0

  prove x + 0.5 == 0.5

  was_tried(0)
}

proof fn keeps_sign(x: F32) {
  require not x.is_nan()
  claim rounded(size(x)) >= 0.0
  claim rounded(x) == if has_sign(x) { -rounded(size(x)) } else { rounded(size(x)) }

  bits_keep_order(size(x), size(x))
  was_tried(size(x).half_bits())
  prove x.half_bits()
    == if has_sign(x) { size(x).half_bits() | 0x8000 } else { size(x).half_bits() }
}

proof fn sizes_keep_order(x: F32, y: F32) {
  require x.bits() <= y.bits() <= infinity
  claim rounded(x) <= rounded(y)

  bits_keep_order(x, y)
  values_rise(x.half_bits(), y.half_bits())
}

proof fn bits_keep_order(x: F32, y: F32) {
  require x.bits() <= y.bits() <= infinity
  claim x.half_bits() <= y.half_bits() <= 0x7c00

  if x.bits() < least_normal { subnormal_bits(x) }
  if y.bits() < least_normal { prove x + 0.5 <= y + 0.5 }
}

// Below 2^-14, half floats are as far apart as the F32s just above 0.5.
proof fn subnormal_bits(x: F32) {
  require x.bits() < least_normal
  claim x.half_bits() == (x + 0.5).bits() - 0x3f00_0000 and x.half_bits() <= 0x400

  prove 0.0 <= x <= 0.000_061_035_156_25
  prove 0.5 <= x + 0.5 <= 0.500_061_035_156_25
}

proof fn values_rise(low: u16, high: u16) {
  require low <= high <= 0x7c00
  decreases high
  claim 0.0 <= F32.from_half_bits(low) <= F32.from_half_bits(high)

  was_tried(high)
  if low < high { values_rise(low, high - 1) }
}

// Half floats rise with their bits, mirror about zero, and take in what's within their margin.
// Just two are infinite.
fn behaves(bits: u16) -> Bool {
  value = F32.from_half_bits(bits)
  if (value.abs() == F32.infinity()) != (bits & 0x7fff == 0x7c00) { return false }
  if bits <= 0x7c00 {
    if not (value >= 0.0 and F32.from_half_bits(bits | 0x8000) == -value) { return false }
    is_in_order = if bits == 0 { value == 0.0 } else { F32.from_half_bits(bits - 1) <= value }
    if not is_in_order { return false }
  }

  not value.is_finite()
    or (value.abs() <= 65_504.0
      and F32.from_half_bits((value + margin(value)).half_bits()) == value
      and F32.from_half_bits((value - margin(value)).half_bits()) == value)
}

// How many half floats were found to behave. The compiler works out `trial` as it builds.
type Trial { passed: Int }
  claim every bits: u16 { bits >= @passed or behaves(bits) }

const trial: Trial = try_every_half()

fn try_every_half() -> Trial {
  for passed in 0..=0xffff {
    // Each one so far has behaved.
    invariant every bits: u16 { bits >= passed or behaves(bits) }

    if not behaves(u16(passed)) { return Trial { passed } }
  }

  Trial { passed: 0x1_0000 }
}

proof fn was_tried(bits: u16) {
  claim behaves(bits)

  prove trial.passed == 0x1_0000
}
