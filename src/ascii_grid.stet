// The text of an Esri ASCII grid of some of a level's cells.
import half { F16 }
import ./cell { Cell }
import ./decimals { MapNumber }
import ./ground { Ground }
import ./layout { BadPyramid, Place }
import ./no_data { NoData }
import ./proofs/rounding
import ./rows { Row }
import ./shape { Shape }
import ./window { Window }

const largest_half_float = 65504

pub type Percent = Int where 0 <= it <= 100

// What's printed of each cell.
pub data Style { has_counts: Bool = false, min_cover: Percent = 0, marker: NoData = no_data.usual }

// A blank is printed as the marker.
type Entry = blank | mean(F16) | count(Int)

// A cell that has readings, but would be printed as the nodata value.
pub data Clash { level: Int, column: Int, row: Int, value: Int }

Clash is Shown {
  fn text(self) -> Text {
    cell = "the cell at column {@column}, row {@row} of level {@level}"
    "{cell} is {@value}, and would be mistaken for a hole; choose another --nodata"
  }
}

// `cells` is in the level's own columns and rows.
pub data AsciiGrid { raster: Shape, level: Place, cells: Window, ground: Ground, style: Style }

// The map coordinates of the grid's bottom left corner, and the side of its cells.
data Frame { west: MapNumber, south: MapNumber, side: MapNumber }

fn AsciiGrid.frame(self) -> Frame {
  // A GIS counts cells from that corner. Each line between them falls where the raster's line does.
  spec span = 1 << @level.number
  claim every x: Int {
    result.west.units + (x - @cells.left) * result.side.units
      == @ground.west.units + x * span * @ground.side.units
  }

  claim every y: Int {
    result.south.units + (@cells.bottom - y) * result.side.units
      == @ground.north.units - y * span * @ground.side.units
  }

  side = @ground.side.units * (1 << @level.number)
  Frame {
    west: MapNumber { units: @ground.west.units + @cells.left * side },
    south: MapNumber { units: @ground.north.units - @cells.bottom * side },
    side: MapNumber { units: side },
  }
}

pub fn AsciiGrid.header(self) -> Text {
  Frame { west, south, side } = @frame()
  """
    ncols {@cells.width()}
    nrows {@cells.height()}
    xllcorner {west}
    yllcorner {south}
    cellsize {side}
    NODATA_value {@style.marker}

    """
}

// Whether this cell may be at (x, y) in the level, and isn't damaged.
pub spec fn AsciiGrid.allows(self, x: Int, y: Int, cell: Cell) -> Bool {
  cell.is_sound()
    and not cell.is_infinite()
    and (cell.is_nan() or cell.coverage <= @raster.area_beneath(x, y, 1 << @level.number))
}

// Fails at the first damaged cell of a part of row y, which begins at column `left`.
pub fn AsciiGrid.check_row(self, left: Size, y: Size, row: Row) fails BadPyramid {
  claim succeeds == every x in left..left + row.width() { @allows(x, y, row.cell(x - left)) }
  claim if fails BadPyramid.damaged_cell(number, column, named_row) {
    number == @level.number
      and named_row == y
      and left <= column < left + row.width()
      and not @allows(column, y, row.cell(column - left))
      and every x in left..column { @allows(x, y, row.cell(x - left)) }
  }

  for index in 0..row.width() {
    if is_damaged(row.cell(index), @raster.cells_beneath(@level.number, left + index, y)) {
      fail :damaged_cell(@level.number, left + index, y)
    }
  }
}

// A count of 2^63 or more is read as a negative one.
fn is_damaged(cell: Cell, beneath: i128) -> Bool {
  mean = cell.mean.to_f32()
  if mean.is_nan() { return cell.coverage != 0 }
  not mean.is_finite() or not (1 <= cell.coverage <= beneath)
}

// Whether this cell at (x, y) has readings and isn't hidden, yet its number is the nodata value.
spec fn AsciiGrid.would_lose(self, x: Int, y: Int, cell: Cell) -> Bool {
  cell.coverage > 0
    and 100 * cell.coverage >= @style.min_cover * @raster.area_beneath(x, y, 1 << @level.number)
    and if @style.has_counts {
      cell.coverage == @style.marker.value
    } else {
      F64(cell.mean.to_f32()) == F64(@style.marker.value)
    }
}

// Looks in a part of row y, which begins at column `left`.
pub inline fn AsciiGrid.first_clash(self, left: Size, y: Size, row: Row) -> Clash? {
  proved require every x in left..left + row.width() { @allows(x, y, row.cell(x - left)) }
  claim match result {
    none => every x in left..left + row.width() { not @would_lose(x, y, row.cell(x - left)) }
    some(clash) => clash.level == @level.number
      and clash.row == y
      and left <= clash.column < left + row.width()
      and @would_lose(clash.column, y, row.cell(clash.column - left))
      and every x in left..clash.column { not @would_lose(x, y, row.cell(x - left)) }
  }

  // An export that doesn't choose its nodata value is never refused for it.
  claim if @style.marker.value == -99999 { result is none }

  if not @style.can_clash() {
    prove every x in left..left + row.width() { not @would_lose(x, y, row.cell(x - left)) } by {
      only_small_values_are_means(row.cell(x - left).mean, @style.marker.value)
    }

    return none
  }

  for index in 0..row.width() {
    if @style.clashes(row.cell(index), @raster.cells_beneath(@level.number, left + index, y)) {
      return Clash {
        level: @level.number,
        column: left + index,
        row: y,
        value: @style.marker.value,
      }
    }
  }

  none
}

// Adds a part of row y, which begins at column `left`, unless it's damaged or has a clash.
pub fn AsciiGrid.add_row(self, edit text: Text, left: Size, y: Size, row: Row) {
  // No reading that's printed can be mistaken for a hole.
  claim if succeeds {
    every x in left..left + row.width() {
      match @style.entry(row.cell(x - left), @raster.cells_beneath(@level.number, x, y)) {
        :blank => true
        :mean(mean) => F64(mean.to_f32()) != F64(@style.marker.value)
        :count(count) => row.cell(x - left).is_nan() or count != @style.marker.value
      }
    }
  }

  @check_row(left, y, row)
  if @first_clash(left, y, row) is some(clash) { fail clash }
  for index in 0..row.width() {
    match @style.entry(row.cell(index), @raster.cells_beneath(@level.number, left + index, y)) {
      :blank => text.add(@style.marker.word)
      :mean(reading) => decimals.add_reading(edit text, reading)
      :count(count) => text.add_int(count)
    }

    text.push(if left + index + 1 == @cells.right { '\n' } else { ' ' })
  }
}

fn Style.entry(self, cell: Cell, beneath: i128) -> Entry {
  spec is_thin = 100 * cell.coverage < @min_cover * beneath
  claim if cell.is_sound() {
    match result {
      :blank => is_thin or (cell.is_nan() and not @has_counts)
      :mean(mean) => mean == cell.mean and not (is_thin or cell.is_nan() or @has_counts)
      :count(count) => count == cell.coverage and @has_counts and not is_thin
    }
  }

  // A reading is never lost unless that's asked for, nor if every cell beneath it is real.
  claim if cell.coverage > 0 and (@min_cover == 0 or cell.coverage == beneath) {
    result is not :blank
  }

  if i128(cell.coverage) * 100 < beneath * @min_cover { return :blank }
  if @has_counts { return :count(cell.coverage) }
  if cell.coverage == 0 { :blank } else { :mean(cell.mean) }
}

proof fn only_small_values_are_means(mean: F16, value: i32) {
  claim if F64(mean.to_f32()) == F64(value) { Int(value).abs() <= largest_half_float }

  rounding.is_in_range(mean)
}

fn Style.can_clash(self) -> Bool {
  if @has_counts { @marker.value > 0 } else { Int(@marker.value).abs() <= largest_half_float }
}

// A hole's count of 0 may be the nodata value, since it is a hole.
fn Style.clashes(self, cell: Cell, beneath: i128) -> Bool {
  match @entry(cell, beneath) {
    :blank => false
    :mean(reading) => F64(reading.to_f32()) == F64(@marker.value)
    :count(count) => count > 0 and count == @marker.value
  }
}
