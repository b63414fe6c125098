// Why a pyramid's headers and rows cover each byte of its file exactly once.
//
// Each of these functions counts how many of some ranges hold one offset.
import ../layout { Place, size_with }

pub spec fn in_range(from: Int, to: Int, offset: Int) -> Int {
  if from <= offset < to { 1 } else { 0 }
}

// The file's header, and those of these levels.
pub spec fn in_headers(places: [Place], offset: Int) -> Int {
  in_range(0, 12, offset) + places.sum(place => in_range(place.start - 12, place.start, offset))
}

pub spec fn in_rows(places: [Place], offset: Int) -> Int {
  places.sum(place => in_range(place.start, place.end(), offset))
}

pub proof fn places_tile_the_file(places: [Place], offset: Int) {
  require layout.are_packed(places)
  decreases places.size
  claim size_with(places) >= 12
  claim in_headers(places, offset) + in_rows(places, offset)
    == in_range(0, size_with(places), offset)

  if places.size > 0 {
    finer = places[..places.size - 1]
    prove every i in 0..finer.size { finer[..i] == places[..i] }
    places_tile_the_file(finer, offset)
  }
}
