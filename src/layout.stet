// The two file layouts, which README.md describes. Every number is little-endian.
import ./level
import ./rows { Counts }
import ./shape { LevelNumber, Shape, Side }

pub const header_size = 12

const raster_magic = "NDR1"
pub const pyramid_magic = "NDP1"

// Counts are at most 4^3 up to this level, so they're stored in one byte. The levels above it have
// 1/64 of the pyramid's cells, so eight bytes there cost little, and never overflow.
pub const last_narrow_level = 3

// Both kinds of file begin with their magic, and then the raster's width and height.
fn has_header(start: [u8], magic: Str) -> Bool {
  start.size >= header_size and start.starts_with(magic)
}

// Returns none if a side is 0.
fn shape_in(header: [u8]) -> Shape? {
  require header.size >= header_size

  Shape { width: try Side.of(header.load_le32(4)), height: try Side.of(header.load_le32(8)) }
}

pub type BadRaster =
  | not_a_raster
  | no_cells
  | wrong_size(shape: Shape, file_size: Size)
  | infinite_cell(column: Size, row: Size)

BadRaster is Shown {
  fn text(self) -> Text {
    match self {
      :not_a_raster => "it doesn't begin with a raster's {header_size}-byte {raster_magic} header"
      :no_cells => "its width or height is 0"
      :wrong_size(shape, file_size) => {
        "a raster of {shape} has {raster_size(shape)} bytes, but this file has {file_size}"
      }
      :infinite_cell(column, row) => {
        "the cell at column {column}, row {row} is infinite; mark missing data as NaN"
      }
    }
  }
}

// Returns the shape of the raster whose file begins with `start`.
pub fn read_raster_header(start: [u8], file_size: Size) -> Shape fails BadRaster {
  claim never panics
  claim succeeds == is_raster(start, file_size)
  claim if succeeds {
    result.width == start.load_le32(4) and result.height == start.load_le32(8)
  }

  if not has_header(start, raster_magic) { fail :not_a_raster }
  shape = shape_in(start) else fail :no_cells
  if raster_size(shape) != file_size { fail :wrong_size(shape, file_size) }
  shape
}

fn raster_size(shape: Shape) -> i128 { header_size + 2 * i128(shape.width) * i128(shape.height) }

spec fn is_raster(start: [u8], file_size: Int) -> Bool {
  start.size >= 12
    and start[..4] == "NDR1".bytes
    and start.load_le32(4) > 0
    and start.load_le32(8) > 0
    and file_size == 12 + 2 * Int(start.load_le32(4)) * Int(start.load_le32(8))
}

pub type BadPyramid =
  | not_a_pyramid
  | no_cells
  | wrong_size(shape: Shape, file_size: Size)
  | wrong_level_header(number: Int)
  | damaged_cell(number: Int, column: Size, row: Size)

BadPyramid is Shown {
  fn text(self) -> Text {
    match self {
      :not_a_pyramid => {
        "it doesn't begin with a pyramid's {header_size}-byte {pyramid_magic} header"
      }
      :no_cells => "its raster's width or height is 0"
      :wrong_size(shape, file_size) => {
        needed = pyramid_size(shape)
        "a raster of {shape} has a pyramid of {needed} bytes, but this file has {file_size}"
      }
      :wrong_level_header(number) => "the header of level {number} doesn't match its raster"
      :damaged_cell(number, column, row) => {
        "the cell at column {column}, row {row} of level {number} is damaged"
      }
    }
  }
}

// Returns the shape of the raster whose pyramid's file begins with `start`.
pub fn read_pyramid_header(start: [u8], file_size: Size) -> Shape fails BadPyramid {
  claim if succeeds {
    start[..12] == pyramid_header(result) and file_size == size_for(result.coarser())
  }

  // What a build writes is accepted, since its `places` end at this size.
  claim every original: Shape {
    if start == pyramid_header(original) and file_size == size_for(original.coarser()) {
      succeeds and result == original
    }
  }

  if not has_header(start, pyramid_magic) { fail :not_a_pyramid }
  shape = shape_in(start) else fail :no_cells
  if pyramid_size(shape) != file_size { fail :wrong_size(shape, file_size) }
  shape
}

// A damaged header may give a shape that's too large for any file, and so for `places`.
fn pyramid_size(original: Shape) -> i128 {
  claim result == size_for(original.coarser())

  shapes = original.coarser()
  var size: i128 = header_size
  for index, shape in shapes {
    invariant size == size_for(shapes[..index])

    size += header_size + i128(shape.height) * level.row_size(shape.width, counts_of(index + 1))
  }

  size
}

// Whether a build may replace a file. `start` is its first `header_size` bytes, or all that it has.
pub fn is_replaceable(start: [u8]) -> Bool {
  claim result == (start.size == 0 or (start.size >= 4 and start[..4] == "NDP1".bytes))

  start.is_empty() or start.starts_with(pyramid_magic)
}

pub fn pyramid_header(original: Shape) -> List<u8> {
  claim result.size == 12 and result[..4] == "NDP1".bytes
  claim result.load_le32(4) == original.width and result.load_le32(8) == original.height

  concat([pyramid_magic, u32(original.width).le_bytes(), u32(original.height).le_bytes()])
}

// The first level above the original raster is number 1.
pub fn level_header(number: Int, shape: Shape) -> List<u8> {
  claim result.size == 12
  claim result.load_le32(0) == shape.width and result.load_le32(4) == shape.height
  claim if number >= 1 { result.load_le32(8) == count_size(number) }

  (width, height, size) = (u32(shape.width), u32(shape.height), u32(counts_of(number).size))
  concat([width.le_bytes(), height.le_bytes(), size.le_bytes()])
}

spec fn count_size(number: Int) -> Int {
  if number <= 3 { 1 } else { 8 }
}

pub fn counts_of(number: Int) -> Counts {
  if number == 0 { :implied } else if number <= last_narrow_level { :narrow } else { :wide }
}

// Where a level's rows are in a pyramid's file. Its header comes just before them.
pub data Place { number: LevelNumber, shape: Shape, start: Size }

pub fn Place.row_size(self) -> Size { level.row_size(@shape.width, counts_of(@number)) }

pub fn Place.row_start(self, y: Size) -> Size {
  claim result == @offset_of(y)

  @start + y * @row_size()
}

// Where README.md puts row y, and where the level ends.
pub spec fn Place.offset_of(self, y: Int) -> Int {
  @start + y * (@shape.width * (2 + count_size(@number)))
}

pub spec fn Place.end(self) -> Int { @offset_of(@shape.height) }

// Whether each level's header comes straight after what's before it.
pub spec fn are_packed(levels: [Place]) -> Bool {
  every i in 0..levels.size { levels[i].start == size_with(levels[..i]) + 12 }
}

// The size of a file that ends with these levels.
pub spec fn size_with(levels: [Place]) -> Int {
  if levels.size == 0 { 12 } else { levels[levels.size - 1].end() }
}

// The same, from only their shapes, finest first.
spec fn size_for(shapes: [Shape]) -> Int {
  last = shapes.last() else return 12
  size_for(shapes[..shapes.size - 1])
    + 12
    + last.height * (last.width * (2 + count_size(shapes.size)))
}

// Whether `next` is the place of the next coarser level.
pub spec fn Place.is_below(self, next: Place) -> Bool {
  next.number == @number + 1 and @shape.halves_to(next.shape)
}

pub spec fn are_stacked(levels: [Place]) -> Bool {
  every i in 1..levels.size { levels[i - 1].is_below(levels[i]) }
}

// Whether these are the first levels above a raster of this shape.
pub spec fn are_above(levels: [Place], original: Shape) -> Bool {
  are_stacked(levels)
    and (every i, place in levels { place.number == i + 1 })
    and (levels.size == 0 or original.halves_to(levels[0].shape))
}

// Returns the place of each level above a raster of this shape, finest first.
pub fn places(original: Shape) -> List<Place> {
  claim are_above(result, original) and are_packed(result)
  claim result.map(place => place.shape) == original.coarser()
  claim size_with(result) == size_for(original.coarser())

  var found = List<Place>()
  for index, shape in original.coarser() {
    invariant size_with(found) == size_for(original.coarser()[..index])

    found.push(Place { number: index + 1, shape, start: end_of(found) + header_size })
  }

  found
}

// Returns the size of a file that has these levels.
pub fn end_of(levels: [Place]) -> Size {
  claim if are_stacked(levels) { result == size_with(levels) }

  last = levels.last() else return header_size
  last.row_start(last.shape.height)
}
