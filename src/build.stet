// Writes the pyramid of a raster file.
//
// The raster is never in memory whole. It's cut into strips of rows, and each core takes a strip
// through the first few levels while it's in the cache. The last of those levels is small, so it's
// put back together and halved the rest of the way.
import cores
import file_changes { Writer }
import ./layout
import ./level { Level }
import ./raster { Raster }
import ./raster_file { RasterFile }
import ./report { LevelTime }
import ./shape { Shape, Side }

pub const strip_levels = 4

// Strips begin at multiples of this row, so that no block of those levels straddles two of them.
const strip_alignment = 1 << strip_levels

const usual_strip_cells = 1 << 18

// Consecutive levels of some rows: each one as it's written to the file, how long each took, and
// the last as cells too.
type Pooled { encoded: List<List<u8>>, times: List<Duration>, coarsest: Level }

// The first level has three quarters of the output, and is written as it comes. The others wait.
type Progress { out: Writer, strips: List<Pooled> = [] }

// Returns the time that each level took to pool and encode, added up over the cores. A strip has
// about `strip_cells` cells, which doesn't affect what's written.
pub fn write_pyramid(
  source: RasterFile,
  edit out: Writer,
  strip_cells: Size = usual_strip_cells,
) -> List<LevelTime> {
  out.add(layout.pyramid_header(source.shape))
  shapes = source.shape.coarser()
  if shapes.is_empty() { return [] }
  depth = min(strip_levels, shapes.size)

  out.add(layout.level_header(1, shapes[0]))
  strips = write_first_level(source, depth, strip_cells, edit out)

  for index in 1..depth {
    out.add(layout.level_header(index + 1, shapes[index]))
    for strip in strips { out.add(strip.encoded[index]) }
  }

  var times = List.filled(depth, 0s)
  for strip in strips {
    for index, time in strip.times { times[index] += time }
  }

  var level = joined(shapes[depth - 1], strips)
  for index in depth..shapes.size {
    start = Clock.monotonic()
    level = level.halved()
    encoded = layout.level_rows(index + 1, level)
    times.push(Clock.monotonic() - start)
    out.add(layout.level_header(index + 1, shapes[index]))
    out.add(encoded)
  }

  List.filled_by(shapes.size, index => LevelTime { shape: shapes[index], time: times[index] })
}

pub fn rows_per_strip(shape: Shape, strip_cells: Size = usual_strip_cells) -> Side {
  min(max(strip_cells / shape.width, 1).round_up(strip_alignment), shape.height)
}

// Returns the strips from top to bottom, each pooled `depth` times, without their first levels.
fn write_first_level(
  source: RasterFile,
  depth: Int,
  strip_cells: Size,
  edit out: Writer,
) -> List<Pooled> {
  height = source.shape.height
  strip_height = rows_per_strip(source.shape, strip_cells)
  tops = List.filled_by(height.ceil_div(strip_height), index => index * strip_height)
  done = cores.fold(
    tops,
    :in_order,
    Progress { out: out.take() },
    top => pool_strip(source.read_rows(top, min(strip_height, height - top)), depth),
    (edit progress, take strip) => {
      progress.out.add(replace(edit strip.encoded[0], []))
      progress.strips.push(strip)
    },
  )

  out = take done.out
  done.strips
}

fn pool_strip(strip: Raster, depth: Int) -> Pooled {
  var encoded = List<List<u8>>(), times = List<Duration>()
  var start = Clock.monotonic(), level = strip.halved()
  for number in 1..=depth {
    if number > 1 { level = level.halved() }
    encoded.push(layout.level_rows(number, level))
    end = Clock.monotonic()
    times.push(end - start)
    start = end
  }

  Pooled { encoded, times, coarsest: level }
}

fn joined(shape: Shape, strips: [Pooled]) -> Level {
  Level {
    shape,
    means: strips.flat_map(strip => strip.coarsest.means),
    coverage: strips.flat_map(strip => strip.coarsest.coverage),
  }
}
