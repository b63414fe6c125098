// Writes the pyramid of a raster file.
//
// The raster is never in memory whole. It's cut into strips of rows, and each core takes a strip
// through the first few levels while it's in the cache, and writes each to its place in the file.
// The last of those levels is small, so it's put back together and halved the rest of the way.
import ./crew { Outcome }
import ./draft { Draft }
import ./layout { Place }
import ./level { Level }
import ./raster_file { RasterFile }
import ./report { LevelTime }
import ./shape { Shape, Side }

pub const strip_levels = 4

// Strips begin at multiples of this row, so that no block of those levels straddles two of them.
const strip_alignment = 1 << strip_levels

const usual_strip_cells = 1 << 18

// Returns the time that each level took to pool and encode, added up over the cores. A strip has
// about `strip_cells` cells, which doesn't affect what's written.
pub fn write_pyramid(
  source: RasterFile,
  out: Draft,
  strip_cells: Size = usual_strip_cells,
) -> List<LevelTime> {
  places = layout.places(source.shape)
  out.reserve(layout.end_of(places))
  out.write_at(0, layout.pyramid_header(source.shape))
  for place in places {
    out.write_at(place.start - layout.header_size, layout.level_header(place.number, place.shape))
  }

  if places.is_empty() { return [] }
  depth = min(strip_levels, places.size)
  height = source.shape.height
  strip_height = rows_per_strip(source.shape, strip_cells)
  strips = crew.run(height.ceil_div(strip_height), out, index => {
    top = index * strip_height
    shape = Shape { width: source.shape.width, height: min(strip_height, height - top) }
    bytes = source.read_cells(top * shape.width, shape.width * shape.height)
    write_levels(shape, bytes, top, places[..depth], out)
  })

  var times = List.filled(depth, 0s)
  for strip in strips {
    for index, time in strip.times { times[index] += time }
  }

  joined = strips.flat_map(strip => strip.coarsest)
  times.append(write_levels(places[depth - 1].shape, joined, 0, places[depth..], out).times)
  List.filled_by(places.size, index => LevelTime { shape: places[index].shape, time: times[index] })
}

pub fn rows_per_strip(shape: Shape, strip_cells: Size = usual_strip_cells) -> Side {
  min(max(strip_cells / shape.width, 1).round_up(strip_alignment), shape.height)
}

// Halves some rows of a level once for each place, and writes the results there. The first of the
// rows lies above row `top` of the raster.
fn write_levels(
  take shape: Shape,
  take bytes: List<u8>,
  top: Size,
  places: [Place],
  out: Draft,
) -> Outcome {
  var times = List<Duration>()
  for place in places {
    start = Clock.monotonic()
    children = Level { shape, kind: layout.counts_of(place.number - 1), bytes }
    parents = children.halved(layout.counts_of(place.number))
    times.push(Clock.monotonic() - start)
    out.write_at(place.row_start(top >> place.number), parents)
    (shape, bytes) = (shape.halved(), parents)
  }

  Outcome { times, coarsest: bytes }
}
