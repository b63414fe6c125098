// A pyramid on disk, which is read a patch at a time.
import io
import ./layout { BadPyramid, Place, header_size }
import ./shape { Shape }

pub type PyramidFile { file: io.File, pub readonly raster: Shape, pub readonly places: List<Place> }

// Opens the file and checks its size and every header. Fails if the file changes while `use` runs.
pub fn with_open<T: Owned, E>(path: Path, use: fn(PyramidFile) -> T fails E) -> T {
  source = checked(io.open(path))
  source.file.fail_if_changed(() => use(source))
}

fn checked(take file: io.File) -> PyramidFile {
  size = file.size()
  start = file.read_exact(0, min(size, header_size)) else fail file.error(:changed)
  raster = layout.read_pyramid_header(start, size)
  places = layout.places(raster)
  for place in places {
    header = file.read_exact(place.start - header_size, header_size) else fail file.error(:changed)
    if header != layout.level_header(place.number, place.shape) {
      fail BadPyramid.wrong_level_header(place.number)
    }
  }

  PyramidFile { file, raster, places }
}
