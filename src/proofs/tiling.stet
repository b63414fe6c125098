// Why a pyramid's headers and rows cover each byte of its file exactly once.
//
// Each of these functions counts how many of some ranges hold one offset.
import ../layout { Place, size_with }
import ../shape { Shape }

pub spec fn in_range(from: Int, to: Int, offset: Int) -> Int {
  if from <= offset < to { 1 } else { 0 }
}

// The file's header, and those of these levels.
pub spec fn in_headers(places: [Place], offset: Int) -> Int {
  in_range(0, 12, offset) + places.sum(place => in_range(place.start - 12, place.start, offset))
}

pub spec fn in_rows(places: [Place], offset: Int) -> Int {
  places.sum(place => in_range(place.start, place.end(), offset))
}

pub proof fn places_tile_the_file(places: [Place], offset: Int) {
  require layout.are_packed(places)
  decreases places.size
  claim size_with(places) >= 12
  claim in_headers(places, offset) + in_rows(places, offset)
    == in_range(0, size_with(places), offset)

  if places.size > 0 {
    finer = places[..places.size - 1]
    places_tile_the_file(finer, offset)
  }
}

// How many rows there are above these, after this many halvings.
pub spec fn rows_above(rows: Int, halvings: Int) -> Int {
  decreases halvings

  if halvings <= 0 { rows } else { (rows_above(rows, halvings - 1) + 1) / 2 }
}

// The offset in each place that's reached once the first `rows` rows beneath them all are pooled.
pub spec fn offsets_after(places: [Place], rows: Int) -> [Int] {
  opaque

  claim result.size == places.size
  claim every i in 0..places.size { result[i] == places[i].offset_of(rows_above(rows, i + 1)) }

  range_list(0, places.size).map(i => places[i].offset_of(rows_above(rows, i + 1)))
}

// The ranges from each of some offsets to a later one. Those that hold a byte have begun by then,
// and not ended.
pub spec fn in_ranges(starts: [Int], ends: [Int], offset: Int) -> Int {
  starts.count(start => start <= offset) - ends.count(end => end <= offset)
}

pub proof fn whole_blocks_halve(rows: Int, levels: Int, halvings: Int) {
  require rows >= 0, 0 <= halvings <= levels
  decreases halvings
  claim rows_above(rows << levels, halvings) == rows << (levels - halvings)

  if halvings > 0 { whole_blocks_halve(rows, levels, halvings - 1) }
}

// The rows above band `index` of a raster this high, which is taken through these places.
pub spec fn in_band(places: [Place], height: Int, index: Int, offset: Int) -> Int {
  (top, bottom) = (min(index << places.size, height), min((index + 1) << places.size, height))
  in_ranges(offsets_after(places, top), offsets_after(places, bottom), offset)
}

// There's a band for each row of the last place.
pub spec fn in_bands(places: [Place], height: Int, offset: Int) -> Int {
  require places.size > 0

  range_list(0, places[places.size - 1].shape.height)
    .sum(index => in_band(places, height, index, offset))
}

// The first `depth` levels are written in bands, and the rest in one run.
pub proof fn each_byte_is_written_once(raster: Shape, places: [Place], depth: Int, offset: Int) {
  require layout.are_above(places, raster), layout.are_packed(places), 1 <= depth <= places.size
  claim in_headers(places, offset)
      + in_bands(places[..depth], raster.height, offset)
      + in_rows(places[depth..], offset)
    == in_range(0, size_with(places), offset)

  places_tile_the_file(places, offset)
  bands_cover_the_rows(places[..depth], raster, offset)
}

proof fn bands_cover_the_rows(places: [Place], raster: Shape, offset: Int) {
  require places.size > 0, layout.are_above(places, raster)
  claim in_bands(places, raster.height, offset) == in_rows(places, offset)

  count = places[places.size - 1].shape.height
  heights_halve(places, raster.height, places.size - 1)
  halving_loses_no_row(raster.height, places.size)
  bands_meet(places, raster.height, count, offset)
  one_run_covers_the_rows(places, raster.height, offset)
}

proof fn bands_meet(places: [Place], height: Int, count: Int, offset: Int) {
  require count >= 0, height >= 0
  decreases count
  claim range_list(0, count).sum(index => in_band(places, height, index, offset)) == in_ranges(
    offsets_after(places, 0),
    offsets_after(places, min(count << places.size, height)),
    offset,
  )

  if count > 0 { bands_meet(places, height, count - 1, offset) }
}

proof fn halving_loses_no_row(rows: Int, halvings: Int) {
  require rows >= 0, halvings >= 0
  decreases halvings
  claim rows_above(rows, halvings) >= 0 and rows_above(rows, halvings) << halvings >= rows

  if halvings > 0 { halving_loses_no_row(rows, halvings - 1) }
}

// Pooling all `height` rows of the level beneath these places fills them.
pub proof fn one_run_covers_the_rows(places: [Place], height: Int, offset: Int) {
  require places.size > 0, layout.are_stacked(places), places[0].shape.height == (height + 1) / 2

  spec (starts, ends) = (offsets_after(places, 0), offsets_after(places, height))
  claim in_ranges(starts, ends, offset) == in_rows(places, offset)

  prove every i in 0..places.size {
    starts[i] == places[i].start and ends[i] == places[i].end()
  } by {
    heights_halve(places, height, i)
  }

  prove every place in places { place.start <= place.end() }
}

proof fn heights_halve(places: [Place], height: Int, index: Int) {
  require 0 <= index < places.size,
    layout.are_stacked(places),
    places[0].shape.height == (height + 1) / 2
  decreases index
  claim places[index].shape.height == rows_above(height, index + 1)

  if index > 0 { heights_halve(places, height, index - 1) }
}
