type Small = Int where 1 <= it <= 40

// Lists each cell's column and row, in the file's order.
fn Window.cells(self) -> List<(Int, Int)> {
  List.filled_by(@width() * @height(), i => (@left + i % @width(), @top + i / @width()))
}

test "the patches have each cell once, in the file's order" (
  left: u8,
  top: u8,
  width: Small,
  height: Small,
  most: Small,
) {
  window = Window { left, top, right: left + width, bottom: top + height }
  var cells = List<(Int, Int)>()
  window.each_patch(most, patch => {
    expect patch.cells().size <= most
    cells.append(patch.cells())
  })

  expect cells == window.cells()
}

test "a window that straddles the middle of the largest raster only fits one cell at the top" {
  window = Window { left: (1 << 31) - 1, top: 0, right: (1 << 31) + 1, bottom: 1 }
  expect window.finest_level_within(2) == 1
  expect window.finest_level_within(1) == 32
  expect window.above(32) == Window { left: 0, top: 0, right: 1, bottom: 1 }
}
