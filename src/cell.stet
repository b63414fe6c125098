// One cell of a pyramid, and the rule that pools a block of four into their parent.
import half { F16 }
import ./block { Block }
import ./proofs/averaging

// `coverage` is how many real cells of the original raster lie beneath this one.
pub data Cell { mean: F16, coverage: Int }

const hole_bits: u16 = 0x7e00

// A cell with no data beneath it. It also stands in for a child that's beyond a level's edge.
pub const hole = Cell { mean: F16.from_bits(hole_bits), coverage: 0 }

// A cell of the original raster, which covers only itself.
pub inline fn Cell.original(value: F16) -> Cell {
  claim result.is_sound() and result.mean == value and result.coverage <= 1

  Cell { mean: value, coverage: if value.to_f32().is_nan() { 0 } else { 1 } }
}

pub spec fn Cell.is_nan(self) -> Bool { @mean.to_f32().is_nan() }

pub spec fn Cell.is_infinite(self) -> Bool { @mean.to_f32().abs() == F32.infinity() }

// Whether the mean and the coverage agree about whether there's any data.
pub spec fn Cell.is_sound(self) -> Bool { @coverage >= 0 and @is_nan() == (@coverage == 0) }

// Returns the parent of a block, whose upper row is a and b, and whose lower row is c and d.
pub inline fn pool(a: Cell, b: Cell, c: Cell, d: Cell) -> Cell {
  spec block = Block { a, b, c, d }
  claim never panics
  claim block.pools_to(result) by { unfold block.pools_to(result) }

  // The mean is rounded once, from 64-bit floats.
  claim if block.is_sound() and block.is_finite() and not block.is_nan() {
    result.mean == F16.from_f64(block.mean())
  }

  // This never wraps in a sound block. An overflow guard would keep loops from being vectorized,
  // and so would moving the division under the `if`.
  coverage = a.coverage +% b.coverage +% c.coverage +% d.coverage
  mean = ((a.total() + b.total()) + (c.total() + d.total())) / F64(coverage)
  proof if block.is_sound() and coverage > 0 {
    prove identical(mean, block.mean())
    averaging.f64_mean_is_right(block)
  }

  Cell { mean: if coverage == 0 { F16.from_bits(hole_bits) } else { rounded(mean) }, coverage }
}

// The sum of the readings that the cell stands for. An F32 would round this product.
inline fn Cell.total(self) -> F64 {
  F64(if @coverage == 0 { F32(0) } else { @mean.to_f32() }) * F64(@coverage)
}

// A mean is only NaN where +inf met -inf. Those cancel, since a NaN would mark a hole. A build
// refuses infinities before it pools them, but an estimate's sample may have some.
inline fn rounded(mean: F64) -> F16 {
  claim not result.to_f32().is_nan()

  F16.from_f64(if mean.is_nan() { 0.0 } else { mean })
}
