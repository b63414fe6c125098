// The rules about holes and coverage, proved for a whole pyramid. Nothing here runs.
//
// The first lemma shows that level 1 keeps them, and the second that each level passes them on to
// the next, wherever `halves_to` holds between them, as `Level.halve` is tested to make it. `span`
// is the side of the square of original cells that lies beneath one cell.
import ./cell { Cell }
import ./level { Level }

pub proof fn first_level_keeps_the_rules(raster: Level, first: Level) {
  require raster.kind is :implied, raster.halves_to(first)
  claim counts_real_cells(first, raster, 2) and every y in 0..first.shape.height {
    every x in 0..first.shape.width { first.cell(x, y).is_nan() == raster.is_nan_block(x, y) }
  }

  prove every y in 0..first.shape.height {
    every x in 0..first.shape.width {
      is_counted(first.cell(x, y), real_beneath(raster, x, y, 2))
        and first.cell(x, y).is_nan() == raster.is_nan_block(x, y)
    }
  } by {
    originals_add_up(raster, x, y)
  }
}

pub proof fn halving_keeps_the_rules(raster: Level, level: Level, next: Level, span: Int) {
  require span >= 1, counts_real_cells(level, raster, span), level.halves_to(next)
  claim counts_real_cells(next, raster, 2 * span) and every y in 0..next.shape.height {
    every x in 0..next.shape.width { next.cell(x, y).is_nan() == level.is_nan_block(x, y) }
  }

  prove every y in 0..next.shape.height {
    every x in 0..next.shape.width {
      is_counted(next.cell(x, y), real_beneath(raster, x, y, 2 * span))
        and next.cell(x, y).is_nan() == level.is_nan_block(x, y)
    }
  } by {
    children_add_up(raster, level, span, x, y)
  }
}

// The level reaches over the whole raster, and each of its cells counts the real cells beneath it.
pub spec fn counts_real_cells(level: Level, raster: Level, span: Int) -> Bool {
  level.shape.width * span >= raster.shape.width
    and level.shape.height * span >= raster.shape.height
    and every y in 0..level.shape.height {
      every x in 0..level.shape.width {
        is_counted(level.cell(x, y), real_beneath(raster, x, y, span))
      }
    }
}

spec fn is_counted(cell: Cell, real: Int) -> Bool {
  cell.coverage == real and cell.is_nan() == (real == 0)
}

spec fn real_beneath(raster: Level, x: Int, y: Int, span: Int) -> Int {
  real_in_area(raster, x * span, x * span + span, y * span, y * span + span)
}

spec fn real_in_area(raster: Level, left: Int, right: Int, top: Int, bottom: Int) -> Int {
  decreases bottom - top
  claim result >= 0

  if bottom <= top { return 0 }
  real_in_area(raster, left, right, top, bottom - 1) + real_in_row(raster, left, right, bottom - 1)
}

spec fn real_in_row(raster: Level, left: Int, right: Int, y: Int) -> Int {
  decreases right - left
  claim 0 <= result <= max(min(right, raster.shape.width), 0)
  claim if left >= raster.shape.width or not (0 <= y < raster.shape.height) { result == 0 }

  if right <= left { return 0 }
  real_in_row(raster, left, right - 1, y) + if raster.cell(right - 1, y).is_nan() { 0 } else { 1 }
}

proof fn originals_add_up(raster: Level, x: Int, y: Int) {
  require raster.kind is :implied
  claim is_counted(raster.pooled(x, y), real_beneath(raster, x, y, 2))
  claim raster.pooled(x, y).is_nan() == raster.is_nan_block(x, y)

  quarters_add_up(raster, x, y, 1)

  // Each quarter is one original cell.
  original_is_counted(raster, 2 * x, 2 * y)          // upper left
  original_is_counted(raster, 2 * x + 1, 2 * y)      // upper right
  original_is_counted(raster, 2 * x, 2 * y + 1)      // lower left
  original_is_counted(raster, 2 * x + 1, 2 * y + 1)  // lower right
}

proof fn original_is_counted(raster: Level, x: Int, y: Int) {
  require raster.kind is :implied
  claim is_counted(raster.cell(x, y), real_beneath(raster, x, y, 1))
}

proof fn children_add_up(raster: Level, level: Level, span: Int, x: Int, y: Int) {
  require span >= 1, x >= 0, y >= 0, counts_real_cells(level, raster, span)
  claim is_counted(level.pooled(x, y), real_beneath(raster, x, y, 2 * span))
  claim level.pooled(x, y).is_nan() == level.is_nan_block(x, y)

  quarters_add_up(raster, x, y, span)
  child_is_counted(raster, level, span, 2 * x, 2 * y)
  child_is_counted(raster, level, span, 2 * x + 1, 2 * y)
  child_is_counted(raster, level, span, 2 * x, 2 * y + 1)
  child_is_counted(raster, level, span, 2 * x + 1, 2 * y + 1)
}

// This includes the holes that stand in for children beyond an edge.
proof fn child_is_counted(raster: Level, level: Level, span: Int, x: Int, y: Int) {
  require span >= 1, x >= 0, y >= 0, counts_real_cells(level, raster, span)
  claim is_counted(level.cell(x, y), real_beneath(raster, x, y, span))
}

proof fn quarters_add_up(raster: Level, x: Int, y: Int, span: Int) {
  require span >= 1
  claim real_beneath(raster, x, y, 2 * span)
    == real_beneath(raster, 2 * x, 2 * y, span)
      + real_beneath(raster, 2 * x + 1, 2 * y, span)
      + real_beneath(raster, 2 * x, 2 * y + 1, span)
      + real_beneath(raster, 2 * x + 1, 2 * y + 1, span)
  claim real_beneath(raster, x, y, 2 * span) <= 1 << 56

  (left, top) = (2 * x * span, 2 * y * span)
  area_is_bounded(raster, left, left + 2 * span, top, top + 2 * span)
  area_splits_across(raster, left, left + 2 * span, top, top + span, top + 2 * span)
  area_splits_down(raster, left, left + span, left + 2 * span, top, top + span)
  area_splits_down(raster, left, left + span, left + 2 * span, top + span, top + 2 * span)
}

proof fn area_is_bounded(raster: Level, left: Int, right: Int, top: Int, bottom: Int) {
  decreases bottom - top
  claim real_in_area(raster, left, right, top, bottom)
    <= raster.shape.width * max(min(bottom, raster.shape.height), 0)
  claim if left >= raster.shape.width or top >= raster.shape.height {
    real_in_area(raster, left, right, top, bottom) == 0
  }

  if top < bottom { area_is_bounded(raster, left, right, top, bottom - 1) }
}

proof fn area_splits_across(
  raster: Level,
  left: Int,
  right: Int,
  top: Int,
  middle: Int,
  bottom: Int,
) {
  require top <= middle <= bottom
  claim real_in_area(raster, left, right, top, bottom)
    == real_in_area(raster, left, right, top, middle)
      + real_in_area(raster, left, right, middle, bottom)
}

proof fn area_splits_down(
  raster: Level,
  left: Int,
  middle: Int,
  right: Int,
  top: Int,
  bottom: Int,
) {
  require left <= middle <= right
  decreases bottom - top
  claim real_in_area(raster, left, right, top, bottom)
    == real_in_area(raster, left, middle, top, bottom)
      + real_in_area(raster, middle, right, top, bottom)

  if top < bottom {
    area_splits_down(raster, left, middle, right, top, bottom - 1)
  }
}
