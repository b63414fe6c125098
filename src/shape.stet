// The sizes of a pyramid's levels.

// A file's header has 32 bits for each side.
pub type Side = Int where 1 <= it <= 0xffff_ffff

// The first level above the raster is number 1, and 32 halvings bring any side down to 1.
pub type LevelNumber = Int where 1 <= it <= 32

pub data Shape { width: Side, height: Side }

Shape is Shown {
  fn text(self) -> Text { "{@width} x {@height}" }
}

pub fn Shape.is_single_cell(self) -> Bool { @width == 1 and @height == 1 }

pub fn Shape.halved(self) -> Shape { Shape { width: (@width + 1) / 2, height: (@height + 1) / 2 } }

// Whether `parent` has just enough 2 x 2 blocks to cover this shape.
pub spec fn Shape.halves_to(self, parent: Shape) -> Bool {
  @width <= 2 * parent.width <= @width + 1 and @height <= 2 * parent.height <= @height + 1
}

// Returns the shape of each level above a raster of this shape, finest first.
pub fn Shape.coarser(self) -> List<Shape> {
  claim terminates
  spec chain = [self] + result
  claim every i in 0..result.size { chain[i].halves_to(chain[i + 1]) }

  // It ends at the first level that's 1 x 1.
  claim every i, shape in chain { (shape.width * shape.height == 1) == (i == result.size) }

  var shapes = List<Shape>(), shape = self
  while not shape.is_single_cell() {
    decreases shape.width + shape.height

    shape = shape.halved()
    shapes.push(shape)
  }

  shapes
}

// The area that a raster of this shape shares with square (x, y) of this side.
pub spec fn Shape.area_beneath(self, x: Int, y: Int, span: Int) -> Int {
  (min((x + 1) * span, @width) - x * span) * (min((y + 1) * span, @height) - y * span)
}

// How many cells of a raster of this shape lie beneath cell (x, y) of level `number`.
pub fn Shape.cells_beneath(self, number: LevelNumber, x: Int, y: Int) -> i128 {
  claim result == @area_beneath(x, y, 1 << number)

  i128(length_beneath(@width, number, x)) * i128(length_beneath(@height, number, y))
}

// The same along one side, where only the last cell can overhang.
fn length_beneath(side: Side, number: LevelNumber, index: Int) -> Int {
  span = 1 << number
  if index < side >> number { span } else { side - index * span }
}
