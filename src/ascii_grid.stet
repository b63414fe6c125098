// The text of an Esri ASCII grid of some of a level's cells.
import half { F16 }
import ./cell { Cell }
import ./decimals { MapNumber }
import ./layout { BadPyramid, Place }
import ./rows { Row }
import ./shape { Shape }
import ./window { Window }

// No half float is this low.
const no_data = "-99999"

// The map coordinates of the raster's top left corner, and the side of its cells.
pub data Ground { west: MapNumber, north: MapNumber, side: MapNumber }

pub type Percent = Int where 0 <= it <= 100

// What's printed of each cell.
pub data Style { has_counts: Bool = false, min_cover: Percent = 0 }

type Entry = no_data | mean(F16) | count(Int)

// `cells` is in the level's own columns and rows.
pub data AsciiGrid { raster: Shape, level: Place, cells: Window, ground: Ground, style: Style }

pub fn AsciiGrid.header(self) -> Text {
  side = @ground.side.units * (1 << @level.number)
  """
    ncols {@cells.width()}
    nrows {@cells.height()}
    xllcorner {MapNumber { units: @ground.west.units + @cells.left * side }}
    yllcorner {MapNumber { units: @ground.north.units - @cells.bottom * side }}
    cellsize {MapNumber { units: side }}
    NODATA_value {no_data}

    """
}

// Fails at the first damaged cell of a part of row y, which begins at column `left`.
pub fn AsciiGrid.check_row(self, left: Size, y: Size, row: Row) fails BadPyramid {
  for index in 0..row.width() {
    if is_damaged(row.cell(index), @raster.cells_beneath(@level.number, left + index, y)) {
      fail :damaged_cell(@level.number, left + index, y)
    }
  }
}

// A count of 2^63 or more is read as a negative one.
fn is_damaged(cell: Cell, beneath: i128) -> Bool {
  mean = cell.mean.to_f32()
  if mean.is_nan() { return cell.coverage != 0 }
  not mean.is_finite() or not (1 <= cell.coverage <= beneath)
}

// Adds a part of row y, which begins at column `left`, unless it's damaged.
pub fn AsciiGrid.add_row(self, edit text: Text, left: Size, y: Size, row: Row) fails BadPyramid {
  @check_row(left, y, row)
  for index in 0..row.width() {
    match @style.entry(row.cell(index), @raster.cells_beneath(@level.number, left + index, y)) {
      :no_data => text.add(no_data)
      :mean(reading) => decimals.add_reading(edit text, reading)
      :count(count) => text.add_int(count)
    }

    text.push(if left + index + 1 == @cells.right { '\n' } else { ' ' })
  }
}

fn Style.entry(self, cell: Cell, beneath: i128) -> Entry {
  if i128(cell.coverage) * 100 < beneath * @min_cover { return :no_data }
  if @has_counts { return :count(cell.coverage) }
  if cell.coverage == 0 { :no_data } else { :mean(cell.mean) }
}
