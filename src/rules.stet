// The rules about holes, coverage and means, proved for a whole pyramid. Nothing here runs.
//
// `Level.halve` is proved to make `halves_to` true of a level and the next. That asks nothing of a
// block whose counts and holes disagree, so the lemmas here show that a pyramid has no such block.
// `span` is the side of the square of original cells that lies beneath one cell.
import ./flaws
import ./selection { Selection }
import ./cell { Cell }
import ./level { Level }

// `levels` is a raster, followed by what halving it again and again gives.
pub proof fn every_level_keeps_the_rules(levels: [Level], number: Int) {
  require 1 <= number < levels.size, levels[0].kind is :implied
  require every i in 1..levels.size { levels[i - 1].halves_to(levels[i]) }
  decreases number
  claim counts_real_cells(levels[number], levels[0], 1 << number)
  claim allows_each(levels[number - 1], levels[number])

  if number > 1 { every_level_keeps_the_rules(levels, number - 1) }

  halving_keeps_the_rules(levels[0], levels[number - 1], levels[number], 1 << (number - 1))
}

// If a raster has no infinite cell, then nor has any level above it.
pub proof fn no_level_has_an_infinity(levels: [Level], number: Int) {
  require 0 <= number < levels.size, levels[0].kind is :implied, levels[0].has_no_infinity()
  require every i in 1..levels.size { levels[i - 1].halves_to(levels[i]) }
  decreases number
  claim levels[number].has_no_infinity()

  if number > 0 {
    no_level_has_an_infinity(levels, number - 1)
    every_level_keeps_the_rules(levels, number)
    halving_makes_no_infinity(levels[number - 1], levels[number])
  }
}

// An export finds no damage in a level that was pooled from a raster with no infinite cell.
pub proof fn no_cell_is_damaged(levels: [Level], selection: Selection, x: Int, y: Int) {
  spec number = selection.level.number

  require number < levels.size, selection.raster == levels[0].shape
  require levels[0].kind is :implied, levels[0].has_no_infinity()
  require every i in 1..levels.size { levels[i - 1].halves_to(levels[i]) }
  require 0 <= x < levels[number].shape.width, 0 <= y < levels[number].shape.height

  claim flaws.allows(selection, x, y, levels[number].cell(x, y))

  every_level_keeps_the_rules(levels, number)
  no_level_has_an_infinity(levels, number)
  square_is_no_larger(levels[0], x, y, 1 << number)
}

proof fn square_is_no_larger(raster: Level, x: Int, y: Int, span: Int) {
  claim if real_beneath(raster, x, y, span) > 0 {
    real_beneath(raster, x, y, span) <= raster.shape.area_beneath(x, y, span)
  }

  area_is_no_larger(raster, x * span, x * span + span, y * span, y * span + span)
}

proof fn area_is_no_larger(raster: Level, left: Int, right: Int, top: Int, bottom: Int) {
  decreases bottom - top
  claim real_in_area(raster, left, right, top, bottom)
    <= max(min(right, raster.shape.width) - left, 0)
      * max(min(bottom, raster.shape.height) - top, 0)

  if top < bottom {
    area_is_no_larger(raster, left, right, top, bottom - 1)
    row_is_no_longer(raster, left, right, bottom - 1)
  }
}

proof fn row_is_no_longer(raster: Level, left: Int, right: Int, y: Int) {
  decreases right - left
  claim real_in_row(raster, left, right, y) <= max(min(right, raster.shape.width) - left, 0)

  if left < right { row_is_no_longer(raster, left, right - 1, y) }
}

proof fn halving_makes_no_infinity(level: Level, next: Level) {
  require level.has_no_infinity(), allows_each(level, next)
  claim next.has_no_infinity()
}

// Each cell of `next` keeps all the rules about a parent of its children.
pub spec fn allows_each(level: Level, next: Level) -> Bool {
  every y in 0..next.shape.height {
    every x in 0..next.shape.width { level.block(x, y).allows(next.cell(x, y)) }
  }
}

// The level reaches over the whole raster, and each of its cells counts the real cells beneath it.
pub spec fn counts_real_cells(level: Level, raster: Level, span: Int) -> Bool {
  level.shape.width * span >= raster.shape.width
    and level.shape.height * span >= raster.shape.height
    and every y in 0..level.shape.height {
      every x in 0..level.shape.width {
        is_counted(level.cell(x, y), real_beneath(raster, x, y, span))
      }
    }
}

proof fn halving_keeps_the_rules(raster: Level, level: Level, next: Level, span: Int) {
  require span >= 1, counts_real_cells(level, raster, span), level.halves_to(next)
  claim counts_real_cells(next, raster, 2 * span) and allows_each(level, next)

  prove every y in 0..next.shape.height {
    every x in 0..next.shape.width {
      is_counted(next.cell(x, y), real_beneath(raster, x, y, 2 * span))
        and level.block(x, y).allows(next.cell(x, y))
    }
  } by {
    children_add_up(raster, level, span, x, y, next.cell(x, y))
  }
}

spec fn is_counted(cell: Cell, real: Int) -> Bool {
  cell.coverage == real and cell.is_nan() == (real == 0)
}

spec fn real_beneath(raster: Level, x: Int, y: Int, span: Int) -> Int {
  real_in_area(raster, x * span, x * span + span, y * span, y * span + span)
}

spec fn real_in_area(raster: Level, left: Int, right: Int, top: Int, bottom: Int) -> Int {
  decreases bottom - top
  claim result >= 0

  if bottom <= top { return 0 }
  real_in_area(raster, left, right, top, bottom - 1) + real_in_row(raster, left, right, bottom - 1)
}

spec fn real_in_row(raster: Level, left: Int, right: Int, y: Int) -> Int {
  decreases right - left
  claim 0 <= result <= max(min(right, raster.shape.width), 0)
  claim if left >= raster.shape.width or not (0 <= y < raster.shape.height) { result == 0 }

  if right <= left { return 0 }
  real_in_row(raster, left, right - 1, y) + if raster.cell(right - 1, y).is_nan() { 0 } else { 1 }
}

proof fn children_add_up(raster: Level, level: Level, span: Int, x: Int, y: Int, parent: Cell) {
  require span >= 1, x >= 0, y >= 0, counts_real_cells(level, raster, span)
  require level.block(x, y).pools_to(parent)
  claim is_counted(parent, real_beneath(raster, x, y, 2 * span))
  claim level.block(x, y).allows(parent)

  unfold level.block(x, y).pools_to(parent)
  quarters_add_up(raster, x, y, span)
  child_is_counted(raster, level, span, 2 * x, 2 * y)
  child_is_counted(raster, level, span, 2 * x + 1, 2 * y)
  child_is_counted(raster, level, span, 2 * x, 2 * y + 1)
  child_is_counted(raster, level, span, 2 * x + 1, 2 * y + 1)
}

// This includes the holes that stand in for children beyond an edge.
proof fn child_is_counted(raster: Level, level: Level, span: Int, x: Int, y: Int) {
  require span >= 1, x >= 0, y >= 0, counts_real_cells(level, raster, span)
  claim is_counted(level.cell(x, y), real_beneath(raster, x, y, span))
}

proof fn quarters_add_up(raster: Level, x: Int, y: Int, span: Int) {
  require span >= 1
  claim real_beneath(raster, x, y, 2 * span)
    == real_beneath(raster, 2 * x, 2 * y, span)
      + real_beneath(raster, 2 * x + 1, 2 * y, span)
      + real_beneath(raster, 2 * x, 2 * y + 1, span)
      + real_beneath(raster, 2 * x + 1, 2 * y + 1, span)
  claim real_beneath(raster, x, y, 2 * span) <= 1 << 56

  (left, top) = (2 * x * span, 2 * y * span)
  area_is_bounded(raster, left, left + 2 * span, top, top + 2 * span)
  area_splits_across(raster, left, left + 2 * span, top, top + span, top + 2 * span)
  area_splits_down(raster, left, left + span, left + 2 * span, top, top + span)
  area_splits_down(raster, left, left + span, left + 2 * span, top + span, top + 2 * span)
}

proof fn area_is_bounded(raster: Level, left: Int, right: Int, top: Int, bottom: Int) {
  decreases bottom - top
  claim real_in_area(raster, left, right, top, bottom)
    <= raster.shape.width * max(min(bottom, raster.shape.height), 0)
  claim if left >= raster.shape.width or top >= raster.shape.height {
    real_in_area(raster, left, right, top, bottom) == 0
  }

  if top < bottom { area_is_bounded(raster, left, right, top, bottom - 1) }
}

proof fn area_splits_across(
  raster: Level,
  left: Int,
  right: Int,
  top: Int,
  middle: Int,
  bottom: Int,
) {
  require top <= middle <= bottom
  claim real_in_area(raster, left, right, top, bottom)
    == real_in_area(raster, left, right, top, middle)
      + real_in_area(raster, left, right, middle, bottom)
}

proof fn area_splits_down(
  raster: Level,
  left: Int,
  middle: Int,
  right: Int,
  top: Int,
  bottom: Int,
) {
  require left <= middle <= right
  decreases bottom - top
  claim real_in_area(raster, left, right, top, bottom)
    == real_in_area(raster, left, middle, top, bottom)
      + real_in_area(raster, middle, right, top, bottom)

  if top < bottom {
    area_splits_down(raster, left, middle, right, top, bottom - 1)
  }
}
