// An original raster in memory, or a run of its rows.
import half { F16 }
import ./cell { Cell, hole }
import ./level { Level }
import ./shape { Shape }

// The cells stay as they are in the file: little-endian half floats, row by row.
pub data Raster { shape: Shape, bytes: List<u8> } where bytes.size == 2 * shape.width * shape.height

// Returns a hole beyond the raster's edges.
pub spec fn Raster.cell(self, x: Int, y: Int) -> Cell {
  if not (0 <= x < @shape.width and 0 <= y < @shape.height) { return hole }
  Cell.original(F16.from_bits(@bytes.load_le16(2 * (y * @shape.width + x))))
}

// Returns the pyramid's first level.
pub fn Raster.halved(self) -> Level {
  means = List.filled_by(@bytes.size / 2, i => F16.from_bits(@bytes.load_le16(2 * i)))
  coverage = means.map(mean => Cell.original(mean).coverage)
  Level { shape: @shape, means, coverage }.halved()
}
