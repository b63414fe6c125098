// A raster on disk, which is read a run of rows at a time.
import io
import ./layout { header_size }
import ./reading
import ./shape { Shape }

pub type RasterFile { file: io.File, pub readonly shape: Shape }

// Opens the file and checks its header against its size, so that a header can't ask for more memory
// than the file would fill. Fails if the file changes while `use` runs.
pub fn with_open<T: Owned, E>(path: Path, use: fn(RasterFile) -> T fails E) -> T {
  file = io.open(path)
  start = reading.start_of(file)
  source = RasterFile { shape: layout.read_raster_header(start.bytes, start.file_size), file }
  source.file.fail_if_changed(() => use(source))
}

// Fills `bytes` with consecutive cells, from the one at (x, y) on.
pub fn RasterFile.read_from(self, x: Size, y: Size, edit bytes: [u8]) {
  reading.fill(@file, header_size + 2 * (@shape.width * y + x), edit bytes)
}
