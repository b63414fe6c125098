// An original raster in memory, or a run of its rows.
import half { F16 }
import ./cell { Cell, hole, pool }
import ./level { Level }
import ./rows
import ./shape { Shape }

// The cells stay as they are in the file: little-endian half floats, row by row.
pub data Raster { shape: Shape, bytes: List<u8> } where bytes.size == 2 * shape.width * shape.height

// Returns a hole beyond the raster's edges.
pub spec fn Raster.cell(self, x: Int, y: Int) -> Cell {
  if not (0 <= x < @shape.width and 0 <= y < @shape.height) { return hole }
  Cell.original(F16.from_bits(@bytes.load_le16(2 * (y * @shape.width + x))))
}

// The parent of the block whose top left cell is at (2x, 2y).
pub spec fn Raster.pooled(self, x: Int, y: Int) -> Cell {
  pool(
    @cell(2 * x, 2 * y),
    @cell(2 * x + 1, 2 * y),
    @cell(2 * x, 2 * y + 1),
    @cell(2 * x + 1, 2 * y + 1),
  )
}

pub spec fn Raster.is_nan_block(self, x: Int, y: Int) -> Bool {
  @cell(2 * x, 2 * y).is_nan()
    and @cell(2 * x + 1, 2 * y).is_nan()
    and @cell(2 * x, 2 * y + 1).is_nan()
    and @cell(2 * x + 1, 2 * y + 1).is_nan()
}

// Returns an empty row below the raster's last.
fn Raster.row(self, y: Size) -> [u8] {
  if y >= @shape.height { return [] }
  @bytes[2 * y * @shape.width..2 * (y * @shape.width + @shape.width)]
}

// Returns the pyramid's first level. That's three quarters of all the work, so it's pooled straight
// from the file's bytes, with no list of coverage for the original cells.
pub fn Raster.halved(self) -> Level {
  claim @shape.halves_to(result.shape)
  claim every y in 0..result.shape.height {
    every x in 0..result.shape.width { result.cell(x, y) == @pooled(x, y) }
  }

  shape = @shape.halved()
  var means = List.filled(shape.width * shape.height, F16.from_bits(0))
  var coverage = List.filled(means.size, 0)
  for y in 0..shape.height {
    (start, end) = (y * shape.width, y * shape.width + shape.width)
    rows.pool_original_rows(
      @row(2 * y),
      @row(2 * y + 1),
      edit means[start..end],
      edit coverage[start..end],
    )
  }

  Level { shape, means, coverage }
}
