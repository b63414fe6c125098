// What the rules ask of a parent, given its children. Only claims use this.
import half { F16 }
import ./cell { Cell }

// A parent's children. The upper row is a and b, and the lower row is c and d.
pub spec data Block { a: Cell, b: Cell, c: Cell, d: Cell }

// Whether `parent` keeps every rule about a parent of this block.
pub spec fn Block.allows(self, parent: Cell) -> Bool {
  parent.coverage == @coverage()
    and parent.is_nan() == @is_nan()
    and if @is_nan() { parent.mean.bits() == 0x7e00 } else { @surrounds(parent.mean) }
}

pub spec fn Block.coverage(self) -> Int { @a.coverage + @b.coverage + @c.coverage + @d.coverage }

// Whether each cell is sound, and together they cover no more cells than a file holds.
pub spec fn Block.is_sound(self) -> Bool {
  @a.is_sound() and @b.is_sound() and @c.is_sound() and @d.is_sound() and @coverage() <= 1 << 56
}

pub spec fn Block.is_nan(self) -> Bool {
  @a.is_nan() and @b.is_nan() and @c.is_nan() and @d.is_nan()
}

// Whether the mean lies between the smallest child and the largest. A comparison with a NaN is
// false, so only the present children count.
pub spec fn Block.surrounds(self, mean: F16) -> Bool {
  (a, b, c, d) = (@a.mean.to_f32(), @b.mean.to_f32(), @c.mean.to_f32(), @d.mean.to_f32())
  x = mean.to_f32()
  (a <= x or b <= x or c <= x or d <= x) and (a >= x or b >= x or c >= x or d >= x)
}

pub spec fn Block.has(self, value: F32) -> Bool {
  @a.mean.to_f32() == value
    or @b.mean.to_f32() == value
    or @c.mean.to_f32() == value
    or @d.mean.to_f32() == value
}

pub spec fn Block.is_finite(self) -> Bool { not @has(F32.infinity()) and not @has(-F32.infinity()) }

// The mean of the present children, each weighted by its coverage.
pub spec fn Block.mean(self) -> F64 {
  ((weighted(@a) + weighted(@b)) + (weighted(@c) + weighted(@d))) / F64(@coverage())
}

pub spec fn weighted(cell: Cell) -> F64 {
  if cell.is_nan() { 0.0 } else { F64(cell.mean.to_f32()) * F64(cell.coverage) }
}
