// What the rules ask of a parent, given its children. Only claims use this.
import half { F16 }
import ./cell { Cell }

// A parent's children. The upper row is a and b, and the lower row is c and d.
pub spec data Block { a: Cell, b: Cell, c: Cell, d: Cell }

// Nothing is asked of the parent of a block that's unsound. rules.stet shows that a pyramid has
// none.
pub spec fn Block.pools_to(self, parent: Cell) -> Bool {
  opaque
  not @is_sound() or @allows(parent)
}

// Whether `parent` keeps every rule about a parent of this block.
pub spec fn Block.allows(self, parent: Cell) -> Bool {
  parent.coverage == @coverage()
    and parent.is_nan() == @is_nan()
    and if @is_nan() {
      parent.mean.bits() == 0x7e00
    } else {
      @surrounds(parent.mean) and @averages_to(parent.mean)
    }
}

pub spec fn Block.coverage(self) -> Int { @a.coverage + @b.coverage + @c.coverage + @d.coverage }

// Whether each cell is sound, and together they cover no more cells than a file holds.
pub spec fn Block.is_sound(self) -> Bool {
  @a.is_sound() and @b.is_sound() and @c.is_sound() and @d.is_sound() and @coverage() <= 1 << 56
}

pub spec fn Block.is_nan(self) -> Bool {
  @a.is_nan() and @b.is_nan() and @c.is_nan() and @d.is_nan()
}

// Whether the mean lies between the smallest child and the largest. A comparison with a NaN is
// false, so only the present children count.
pub spec fn Block.surrounds(self, mean: F16) -> Bool {
  (a, b, c, d) = (@a.mean.to_f32(), @b.mean.to_f32(), @c.mean.to_f32(), @d.mean.to_f32())
  x = mean.to_f32()
  (a <= x or b <= x or c <= x or d <= x) and (a >= x or b >= x or c >= x or d >= x)
}

// Whether this is near the weighted mean. Only an estimate pools infinite children, and it saves
// nothing.
pub spec fn Block.averages_to(self, mean: F16) -> Bool {
  x = F64(mean.to_f32())
  match (@has(F32.infinity()), @has(-F32.infinity())) {
    (false, false) => is_near(mean, @mean(), @mean_size())
    (true, false) => x == F64.infinity()
    (false, true) => x == -F64.infinity()
    (true, true) => x == 0.0
  }
}

// Allows for one rounding to a half float, which has 11 bits and steps of at least 2^-24, and for
// the far smaller errors of adding up in 32-bit floats.
pub spec fn is_near(rounded: F16, mean: F64, size: F64) -> Bool {
  (F64(rounded.to_f32()) - mean).abs() <= mean.abs() / 2048.0 + 3.1e-8 + size * 1e-6
}

pub spec fn Block.has(self, value: F32) -> Bool {
  @a.mean.to_f32() == value
    or @b.mean.to_f32() == value
    or @c.mean.to_f32() == value
    or @d.mean.to_f32() == value
}

pub spec fn Block.is_finite(self) -> Bool { not @has(F32.infinity()) and not @has(-F32.infinity()) }

// The mean of the present children, each weighted by its coverage.
pub spec fn Block.mean(self) -> F64 {
  ((weighted(@a) + weighted(@b)) + (weighted(@c) + weighted(@d))) / F64(@coverage())
}

// The same without their signs. A sum's errors are in proportion to this.
pub spec fn Block.mean_size(self) -> F64 {
  ((weighted(@a).abs() + weighted(@b).abs()) + (weighted(@c).abs() + weighted(@d).abs()))
    / F64(@coverage())
}

pub spec fn weighted(cell: Cell) -> F64 {
  if cell.is_nan() { 0.0 } else { F64(cell.mean.to_f32()) * F64(cell.coverage) }
}
