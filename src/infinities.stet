// Finds a raster's infinite cells, which are neither readings nor holes.
import half { F16 }
import ./level { Level }
import ./proofs/rounding

// Whether the cell at this index of a run of a raster's cells is infinite.
pub spec fn is_at(cells: [u8], index: Int) -> Bool {
  0 <= index < cells.size / 2
    and F16.from_bits(cells.load_le16(2 * index)).to_f32().abs() == F32.infinity()
}

pub spec fn none_before(cells: [u8], end: Int) -> Bool {
  every index in 0..end { not is_at(cells, index) }
}

// Returns the index of the first.
pub fn first_in(cells: [u8]) -> Size? {
  claim if result is some(index) {
    is_at(cells, index) and none_before(cells, index)
  } else {
    none_before(cells, cells.size / 2)
  }

  if not has_any(cells) { return none }
  for index in 0..cells.size / 2 {
    if is_infinite(cells.load_le16(2 * index)) { return index }
  }

  none
}

// Every cell of a build comes through here, and a loop that could stop early isn't vectorized.
simd fn has_any(cells: [u8]) -> Bool {
  claim result or none_before(cells, cells.size / 2)

  var found: u16 = 0
  for index in 0..cells.size / 2 {
    found |= if is_infinite(cells.load_le16(2 * index)) { 0xffff } else { 0 }
  }

  found != 0
}

inline fn is_infinite(bits: u16) -> Bool {
  claim result == (F16.from_bits(bits).to_f32().abs() == F32.infinity())

  proof rounding.infinity_has_its_bits(bits)
  bits & 0x7fff == 0x7c00
}

pub proof fn none_in_rows(raster: Level) {
  require raster.kind is :implied, none_before(raster.bytes, raster.bytes.size / 2)
  claim raster.has_no_infinity()
}
