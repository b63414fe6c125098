// Finds the cells that an export refuses: those that are damaged, and those that clash with its
// nodata value.
import half { F16 }
import ./cell { Cell }
import ./layout { BadPyramid }
import ./proofs/rounding
import ./pyramid_file { PyramidFile }
import ./rows { Row }
import ./selection { Selection }
import ./style { Style }
import ./window { Window }

const largest_half_float = 65504

// A cell that has readings, but would be printed as the nodata value.
pub data Clash { level: Int, column: Int, row: Int, value: Int }

Clash is Shown {
  fn text(self) -> Text {
    cell = "the cell at column {@column}, row {@row} of level {@level}"
    "{cell} is {@value}, and would be mistaken for a hole; choose another --nodata"
  }
}

pub type Flaw = damage(BadPyramid) | clash(Clash)

// Returns the patch's first damage, or else its first clash. It doesn't fail with them, since the
// cores search several patches at once, and the quickest may not have the first in the file.
pub fn first_in(source: PyramidFile, selection: Selection, patch: Window) -> Flaw? {
  var first_clash: Clash? = none
  source.each_row(selection.level, patch, (y, row) => {
    refuse_damage(selection, patch.left, y, row)
    if first_clash is none {
      refuse_clash(selection, patch.left, y, row) catch clash { first_clash = clash }
    }
  }) catch BadPyramid(damage) {
    return :damage(damage)
  }

  :clash(try first_clash)
}

// Whether this cell may be at (x, y) in the level, and isn't damaged.
pub spec fn allows(selection: Selection, x: Int, y: Int, cell: Cell) -> Bool {
  cell.is_sound()
    and not cell.is_infinite()
    and (cell.is_nan()
      or cell.coverage <= selection.raster.area_beneath(x, y, 1 << selection.level.number))
}

// Fails at the first damaged cell of a part of row y, which begins at column `left`.
pub inline fn refuse_damage(selection: Selection, left: Size, y: Size, row: Row) fails BadPyramid {
  claim succeeds
    == every x in left..left + row.width() { allows(selection, x, y, row.cell(x - left)) }
  claim if fails BadPyramid.damaged_cell(number, column, named_row) {
    number == selection.level.number
      and named_row == y
      and left <= column < left + row.width()
      and not allows(selection, column, y, row.cell(column - left))
      and every x in left..column { allows(selection, x, y, row.cell(x - left)) }
  }

  for index in 0..row.width() {
    if is_damaged(row.cell(index), selection.cells_beneath(left + index, y)) {
      fail :damaged_cell(selection.level.number, left + index, y)
    }
  }
}

// A count of 2^63 or more is read as a negative one.
fn is_damaged(cell: Cell, beneath: i128) -> Bool {
  mean = cell.mean.to_f32()
  if 1 <= cell.coverage <= beneath { return not mean.is_finite() }
  cell.coverage != 0 or not mean.is_nan()
}

// Whether this cell at (x, y) has readings and isn't hidden, yet its number is the nodata value.
spec fn would_lose(selection: Selection, x: Int, y: Int, cell: Cell) -> Bool {
  cell.coverage > 0
    and 100 * cell.coverage
      >= selection.style.min_cover
        * selection.raster.area_beneath(x, y, 1 << selection.level.number)
    and if selection.style.has_counts {
      cell.coverage == selection.style.marker.value
    } else {
      F64(cell.mean.to_f32()) == F64(selection.style.marker.value)
    }
}

// Fails at the first clash in a part of row y, which begins at column `left`.
pub inline fn refuse_clash(selection: Selection, left: Size, y: Size, row: Row) fails Clash {
  proved require every x in left..left + row.width() { allows(selection, x, y, row.cell(x - left)) }
  claim succeeds
    == every x in left..left + row.width() { not would_lose(selection, x, y, row.cell(x - left)) }

  claim if fails Clash(clash) {
    clash.level == selection.level.number
      and clash.row == y
      and left <= clash.column < left + row.width()
      and would_lose(selection, clash.column, y, row.cell(clash.column - left))
      and every x in left..clash.column { not would_lose(selection, x, y, row.cell(x - left)) }
  }

  // An export that doesn't choose its nodata value is never refused for it.
  claim if selection.style.marker.value == -99999 { succeeds }

  if not can_clash(selection.style) {
    prove every x in left..left + row.width() {
      not would_lose(selection, x, y, row.cell(x - left))
    } by {
      only_small_values_are_means(row.cell(x - left).mean, selection.style.marker.value)
    }

    return
  }

  for index in 0..row.width() {
    if clashes(selection.style, row.cell(index), selection.cells_beneath(left + index, y)) {
      fail Clash {
        level: selection.level.number,
        column: left + index,
        row: y,
        value: selection.style.marker.value,
      }
    }
  }
}

proof fn only_small_values_are_means(mean: F16, value: i32) {
  claim if F64(mean.to_f32()) == F64(value) { Int(value).abs() <= largest_half_float }

  rounding.is_in_range(mean)
}

fn can_clash(style: Style) -> Bool {
  if style.has_counts {
    style.marker.value > 0
  } else {
    Int(style.marker.value).abs() <= largest_half_float
  }
}

// A hole's count of 0 may be the nodata value, since it is a hole.
fn clashes(style: Style, cell: Cell, beneath: i128) -> Bool {
  match style.entry(cell, beneath) {
    :blank => false
    :mean(reading) => F64(reading.to_f32()) == F64(style.marker.value)
    :count(count) => count > 0 and count == style.marker.value
  }
}
