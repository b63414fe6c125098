// A pyramid on disk, which is read a patch at a time.
import io
import ./layout { BadPyramid, Place, header_size }
import ./level { Level }
import ./reading
import ./rows { Row }
import ./shape { Shape }
import ./window { Window }

// Up to this size, a whole row is quicker to read than some means and counts separately.
const short_row_size = 1 << 13

// Short rows are read this many bytes at a time, which fit in a core's cache.
const block_size = 1 << 17

pub type PyramidFile { file: io.File, pub readonly raster: Shape, pub readonly places: List<Place> }
  claim layout.are_above(@places, @raster)

// Opens the file and checks its size and every header. Fails if the file changes while `use` runs.
pub fn with_open<T: Owned, E>(path: Path, use: fn(PyramidFile) -> T fails E) -> T {
  source = checked(io.open(path))
  source.file.fail_if_changed(() => use(source))
}

fn checked(take file: io.File) -> PyramidFile {
  start = reading.start_of(file)
  raster = layout.read_pyramid_header(start.bytes, start.file_size)
  places = layout.places(raster)
  for place in places {
    header = file.read_exact(place.start - header_size, header_size) else fail file.error(:changed)
    if header != layout.level_header(place.number, place.shape) {
      fail BadPyramid.wrong_level_header(place.number)
    }
  }

  PyramidFile { file, raster, places }
}

// Passes on the patch's part of each of its rows, with that row's number in the level.
pub fn PyramidFile.each_row<E>(self, place: Place, patch: Window, visit: fn(Size, Row) fails E) {
  require patch.right <= place.shape.width, patch.bottom <= place.shape.height

  if place.row_size() <= short_row_size {
    @read_whole_rows(place, patch, block_size / place.row_size(), visit)
  } else {
    @read_parts_of_rows(place, patch, visit)
  }
}

fn PyramidFile.read_whole_rows<E>(
  self,
  place: Place,
  patch: Window,
  rows_per_read: Size,
  visit: fn(Size, Row) fails E,
) {
  kind = layout.counts_of(place.number)
  var buffer = List.filled(min(rows_per_read, patch.height()) * place.row_size(), u8(0))
  for top in patch.top..patch.bottom by rows_per_read {
    shape = Shape { width: place.shape.width, height: min(rows_per_read, patch.bottom - top) }
    size = level.size_of(shape, kind)
    reading.fill(@file, place.row_start(top), edit buffer[..size])
    strip = Level { shape, kind, bytes: buffer[..size] }
    for y in 0..shape.height {
      visit(top + y, strip.row(y).columns(patch.left, patch.right))
    }
  }
}

fn PyramidFile.read_parts_of_rows<E>(
  self,
  place: Place,
  patch: Window,
  visit: fn(Size, Row) fails E,
) {
  kind = layout.counts_of(place.number)
  var means = List.filled(2 * patch.width(), u8(0))
  var counts = List.filled(kind.size * patch.width(), u8(0))
  for y in patch.top..patch.bottom {
    means_start = place.row_start(y)
    counts_start = means_start + 2 * place.shape.width
    reading.fill(@file, means_start + 2 * patch.left, edit means)
    reading.fill(@file, counts_start + kind.size * patch.left, edit counts)
    visit(y, Row { kind, means, counts })
  }
}
