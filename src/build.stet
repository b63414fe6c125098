// Writes the pyramid of a raster file.
import file_changes { Writer }
import ./layout
import ./raster_file { RasterFile }

pub fn write_pyramid(source: RasterFile, edit out: Writer) {
  out.add(layout.pyramid_header(source.shape))
  var level = source.read_rows(0, source.shape.height).halved()
  for index, shape in source.shape.coarser() {
    out.add(layout.level_header(index + 1, shape))
    out.add(layout.level_rows(index + 1, level))
    level = level.halved()
  }
}
