// A rectangle of the cells of a raster, or of one level.
import ./shape { LevelNumber, Shape }

pub type Edge = Int where 0 <= it <= 0xffff_ffff

// `right` and `bottom` are just past the last column and row.
pub data Window { left: Edge, top: Edge, right: Edge, bottom: Edge }
  where left < right and top < bottom

pub fn Window.whole(shape: Shape) -> Window {
  Window { left: 0, top: 0, right: shape.width, bottom: shape.height }
}

pub fn Window.width(self) -> Size { @right - @left }
pub fn Window.height(self) -> Size { @bottom - @top }

// Whether any of the window lies beneath cell (x, y) of a level whose cells have this side.
pub spec fn Window.is_beneath(self, x: Int, y: Int, span: Int) -> Bool {
  x * span < @right and @left < (x + 1) * span and y * span < @bottom and @top < (y + 1) * span
}

pub spec fn Window.has(self, x: Int, y: Int) -> Bool { @left <= x < @right and @top <= y < @bottom }

// The cells of level `number` that have any of this window of the raster beneath them.
pub fn Window.above(self, number: LevelNumber) -> Window {
  claim every x: Int {
    every y: Int { result.has(x, y) == @is_beneath(x, y, 1 << number) }
  }

  Window {
    left: @left >> number,
    top: @top >> number,
    right: ((@right - 1) >> number) + 1,
    bottom: ((@bottom - 1) >> number) + 1,
  }
}

pub spec fn Window.is_within(self, most: Int) -> Bool {
  @right - @left <= most and @bottom - @top <= most
}

// The first level that has at most this many columns, and as many rows, over the window.
pub fn Window.finest_level_within(self, most: Int) -> LevelNumber {
  require most >= 1
  claim @above(result).is_within(most)
  claim every finer in 1..result { not @above(finer).is_within(most) }

  var number = 1
  while @above(number).width() > most or @above(number).height() > most { number += 1 }
  number
}

// Cuts the window into patches of at most `most` cells, in the file's order. Each is some of its
// rows, or a part of one row.
pub fn Window.each_patch<E>(self, most: Size, visit: fn(Window) fails E) {
  require most >= 1

  rows = max(most / @width(), 1)
  for top in @top..@bottom by rows {
    for left in @left..@right by most {
      visit(Window { left, top, right: min(left + most, @right), bottom: min(top + rows, @bottom) })
    }
  }
}

pub fn Window.patches(self, most: Size) -> List<Window> {
  require most >= 1

  var found = List<Window>()
  @each_patch(most, patch => found.push(patch))
  found
}
