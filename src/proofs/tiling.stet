// Why a pyramid's headers and rows cover each byte of its file exactly once.
//
// Each of these functions counts how many of some ranges hold one offset.
import ../layout { Place, size_with }

pub spec fn in_range(from: Int, to: Int, offset: Int) -> Int {
  if from <= offset < to { 1 } else { 0 }
}

// The file's header, and those of these levels.
pub spec fn in_headers(places: [Place], offset: Int) -> Int {
  in_range(0, 12, offset) + places.sum(place => in_range(place.start - 12, place.start, offset))
}

pub spec fn in_rows(places: [Place], offset: Int) -> Int {
  places.sum(place => in_range(place.start, place.end(), offset))
}

pub proof fn places_tile_the_file(places: [Place], offset: Int) {
  require layout.are_packed(places)
  decreases places.size
  claim size_with(places) >= 12
  claim in_headers(places, offset) + in_rows(places, offset)
    == in_range(0, size_with(places), offset)

  if places.size > 0 {
    finer = places[..places.size - 1]
    prove every i in 0..finer.size { finer[..i] == places[..i] }
    places_tile_the_file(finer, offset)
  }
}

// How many rows there are above these, after this many halvings.
pub spec fn rows_above(rows: Int, halvings: Int) -> Int {
  decreases halvings

  if halvings <= 0 { rows } else { (rows_above(rows, halvings - 1) + 1) / 2 }
}

// The offset in each place that's reached once the first `rows` rows beneath them all are pooled.
pub spec fn offsets_after(places: [Place], rows: Int) -> [Int] {
  opaque

  claim result.size == places.size
  claim every i in 0..places.size { result[i] == places[i].offset_of(rows_above(rows, i + 1)) }

  range_list(0, places.size).map(i => places[i].offset_of(rows_above(rows, i + 1)))
}

// The ranges from each of some offsets to a later one. Those that hold a byte have begun by then,
// and not ended.
pub spec fn in_ranges(starts: [Int], ends: [Int], offset: Int) -> Int {
  starts.count(start => start <= offset) - ends.count(end => end <= offset)
}

pub proof fn whole_blocks_halve(rows: Int, levels: Int, halvings: Int) {
  require rows >= 0, 0 <= halvings <= levels
  decreases halvings
  claim rows_above(rows << levels, halvings) == rows << (levels - halvings)

  if halvings > 0 { whole_blocks_halve(rows, levels, halvings - 1) }
}
