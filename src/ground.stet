// Where a raster lies on the map, which an export's --place gives.
import ./decimals { MapNumber }

// The map coordinates of the raster's top left corner, and the side of its cells.
pub data Ground { west: MapNumber, north: MapNumber, side: MapNumber }

pub const at_origin = Ground { west: decimals.zero, north: decimals.zero, side: decimals.one }

// A command line gives a ground as three words.
pub Ground is StandIn {
  fn stand_in(self) -> Words { ("{@west}", "{@north}", "{@side}") }
  fn from_stand_in(take words: Words) -> Ground? { parse(words) }
}

// The refusal is here, since a stand-in's own `rejection` is worded unlike other options' refusals.
pub type Words = (Text, Text, Text)
  where parse(it) is not none, "takes decimals of up to 9 digits and 18 places, and a SIZE above 0"

fn parse(words: (Text, Text, Text)) -> Ground? {
  (west, north) = (try MapNumber.parse(words.0), try MapNumber.parse(words.1))
  side = try MapNumber.parse(words.2)
  if side.units > 0 { Ground { west, north, side } } else { none }
}
