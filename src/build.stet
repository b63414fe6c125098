// Writes the pyramid of a raster file.
//
// The raster is never in memory whole. It's cut into tall bands, and a core takes a band through as
// many levels as leave it one row high, reading a strip of a few rows at a time. Those last rows
// are small, so they're put together and halved the rest of the way.
import ./cascade { BlockSize, Cascade, Outcome }
import ./crew
import ./draft { Draft, times_written }
import ./infinities
import ./layout { BadRaster, Place }
import ./level { Level }
import ./proofs/counts
import ./proofs/tiling { in_ranges, offsets_after }
import ./raster_file { RasterFile }
import ./report { LevelTime }
import ./shape { Shape }

// How the work is cut up, which doesn't affect what's written. A band has 2^band_levels rows, so no
// block of those levels straddles two bands. A strip has `strip_pairs` pairs of rows.
pub data Cuts { band_levels: Int, strip_pairs: Size, block_size: BlockSize }
  where 1 <= band_levels <= 32 and strip_pairs >= 1

// A band's last row stays in memory, and with this many levels it's a fiftieth of the band's size.
const min_band_levels = 4

// The bands' last rows together may take this much for each core, or a block if that's more.
const kept_bytes_per_column = 2

// A smaller band isn't worth a thread.
const min_band_cells = 1 << 18

// That's enough for the cores to finish together. More would add small writes at the bands' edges.
const bands_per_core = 16

// A strip and the rows above it should fit in a core's cache.
const strip_cells = 1 << 17

// The system caches a file in large pages if it's written in whole, aligned blocks, and those go to
// the disk faster.
const block_size = 1 << 18

pub fn Cuts.new(shape: Shape, core_count: Int) -> Cuts {
  require core_count >= 1
  claim result.band_levels >= min_band_levels

  rows = max(shape.height / (bands_per_core * core_count), min_band_cells / shape.width)
  var band_levels = max(u64(rows).bit_width() - 1, min_band_levels)
  allowance = core_count * max(kept_bytes_per_column * shape.width, block_size)
  while last_rows_size(shape, band_levels) > allowance { band_levels += 1 }
  Cuts { band_levels, strip_pairs: max(strip_cells / (2 * shape.width), 1), block_size }
}

fn last_rows_size(raster: Shape, band_levels: Int) -> Size {
  span = 1 << band_levels
  shape = Shape { width: raster.width.ceil_div(span), height: raster.height.ceil_div(span) }
  level.size_of(shape, layout.counts_of(band_levels))
}

// Returns the time that each level took to pool, added up over the cores.
pub fn write_pyramid(source: RasterFile, out: Draft, cuts: Cuts) -> List<LevelTime> {
  // The bands' last rows come through the crew, where no proof follows their counts.
  proved require cuts.band_levels >= layout.last_narrow_level

  spec all = layout.places(source.shape)
  spec banded = all[..min(cuts.band_levels, all.size)]

  // The headers, the bands and the top are written once each, as `tiling.each_byte_is_written_once`
  // has them. The headers come first, and only once there's room for the whole file.
  claim never uses Disk.write_at except [write_headers, write_band, write_top]
  claim before write_headers(raster, given, _) {
    raster == source.shape
      and given == all
      and Draft.reserve(size: layout.size_with(all)) returned _
  }

  claim before crew.run(count, _, _) {
    write_headers returned _ and banded.size > 0 and count == banded[banded.size - 1].shape.height
  }

  claim before write_band(_, _, given, _, _) { write_headers returned _ and given == banded }
  claim before write_top(_, given, _, _) { crew.run returned _ and given == all[banded.size..] }
  claim if succeeds {
    write_headers.calls.size == 1
      and crew.run.calls.size == min(banded.size, 1)
      and write_top.calls.size == min(all.size - banded.size, 1)
  }

  places = layout.places(source.shape)
  out.reserve(layout.end_of(places))
  write_headers(source.shape, places, out)
  if places.is_empty() {
    var only_cell = [u8(0); 2]  // There's nothing to pool, but it may be infinite.
    read_strip(source, 0, edit only_cell)
    return []
  }

  depth = min(cuts.band_levels, places.size)
  bands = crew.run(places[depth - 1].shape.height, out, index => {
    write_band(source, index, places[..depth], cuts, out)
  })

  var times = List.filled(depth, 0s)
  for band in bands {
    for index, time in band.times { times[index] += time }
  }

  if depth < places.size {
    bytes = bands.flat_map(band => band.coarsest)
    joined = Level { shape: places[depth - 1].shape, kind: layout.counts_of(depth), bytes }
    times.append(write_top(joined, places[depth..], cuts, out).times)
  }

  List.filled_by(places.size, index => LevelTime { shape: places[index].shape, time: times[index] })
}

fn write_headers(raster: Shape, places: [Place], out: Draft) {
  claim before Draft.write_at(_, at, bytes) {
    (at == 0 and bytes == layout.pyramid_header(raster)) or any place in places {
      at == place.start - 12 and bytes == layout.level_header(place.number, place.shape)
    }
  }

  claim if succeeds {
    every offset: Int { times_written(offset) == tiling.in_headers(places, offset) }
  }

  out.write_at(0, layout.pyramid_header(raster))
  for index, place in places {
    invariant every offset: Int {
      times_written(offset) == tiling.in_headers(places[..index], offset)
    }

    out.write_at(place.start - layout.header_size, layout.level_header(place.number, place.shape))
  }
}

// Writes the levels above the bands' last rows.
fn write_top(joined: Level, places: [Place], cuts: Cuts, out: Draft) -> Outcome {
  proved require places.size > 0 and layout.are_stacked(places) and joined.kind is not :implied
  proved require joined.shape.halves_to(places[0].shape)
    and counts.can_halve(joined, places[0].number - 1)
  claim if succeeds {
    every offset: Int { times_written(offset) == tiling.in_rows(places, offset) }
  }

  prove every offset: Int {
    in_ranges(offsets_after(places, 0), offsets_after(places, joined.shape.height), offset)
      == tiling.in_rows(places, offset)
  } by {
    tiling.one_run_covers_the_rows(places, joined.shape.height, offset)
  }

  Cascade(places, 0, cuts.block_size).finish(joined, out)
}

fn write_band(source: RasterFile, index: Size, places: [Place], cuts: Cuts, out: Draft) -> Outcome {
  proved require layout.are_above(places, source.shape)
  claim if succeeds {
    every offset: Int {
      times_written(offset) == tiling.in_band(places, source.shape.height, index, offset)
    }
  }

  var top = index << places.size
  bottom = min((index + 1) << places.size, source.shape.height)
  var cascade = Cascade(places, index, cuts.block_size), buffer = List<u8>()
  loop {
    invariant cascade.places() == places
      and cascade.rows_taken() == top
      and top >= index << places.size
    invariant every offset: Int {
      times_written(offset)
        == in_ranges(offsets_after(places, index << places.size), cascade.offsets(), offset)
    }

    shape = Shape { width: source.shape.width, height: min(2 * cuts.strip_pairs, bottom - top) }
    size = level.size_of(shape, :implied)
    buffer.grow_to(size, 0)
    read_strip(source, top, edit buffer[..size])
    strip = Level { shape, kind: :implied, bytes: buffer[..size] }
    proof counts.a_raster_can_be_halved(strip)
    proof infinities.none_in_rows(strip)
    top += shape.height
    if top == bottom { return cascade.finish(strip, out) }
    cascade.add(strip, out)
  }
}

// Reads the rows from `top` down, and refuses the raster if they have an infinite cell. A wide
// raster's strip is larger than the cache, so each piece is searched as soon as it's read.
fn read_strip(source: RasterFile, top: Size, edit bytes: [u8]) {
  claim if succeeds { infinities.none_before(bytes, bytes.size / 2) }
  claim if fails BadRaster.infinite_cell(column, row) {
    first = (row - top) * source.shape.width + column
    column < source.shape.width
      and infinities.is_at(bytes, first)
      and infinities.none_before(bytes, first)
  }

  width = source.shape.width
  for start in 0..bytes.size / 2 by strip_cells {
    invariant infinities.none_before(bytes, start)

    edit piece = bytes[2 * start..min(2 * (start + strip_cells), bytes.size)]
    source.read_from(start % width, top + start / width, edit piece)
    if infinities.first_in(piece) is some(index) {
      fail BadRaster.infinite_cell((start + index) % width, top + (start + index) / width)
    }
  }
}
