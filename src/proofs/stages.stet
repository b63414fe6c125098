// How a cascade's stages stand to one another, in the words that its proofs use.
part of cascade

// Whether each level has taken all the pairs of rows that the one below it has.
spec fn are_in_step(stages: [Stage]) -> Bool {
  stages.size > 0 and every i in 1..stages.size {
    is_above(stages[i - 1], stages[i]) and stages[i].rows_filled == stages[i - 1].rows_filled / 2
  }
}

spec fn is_above(finer: Stage, coarser: Stage) -> Bool {
  finer.place.is_below(coarser.place) and finer.rows_taken == 2 * coarser.rows_filled
}

spec fn has_caught_up(finer: Stage, coarser: Stage, is_last: Bool) -> Bool {
  if is_last {
    coarser.rows_filled == (finer.rows_filled + 1) / 2
  } else {
    is_above(finer, coarser) and coarser.rows_filled == finer.rows_filled / 2
  }
}

spec fn has_same_rows(a: Stage, b: Stage) -> Bool {
  a.place == b.place and a.rows_taken == b.rows_taken and a.rows_filled == b.rows_filled
}

spec fn offsets_of(stages: [Stage]) -> [Int] { stages.map(stage => stage.at) }

proof fn all_rows_are_filled(stages: [Stage], rows: Int, index: Int) {
  require 0 <= index < stages.size, stages[0].rows_filled == (rows + 1) / 2
  require every i in 1..stages.size { has_caught_up(stages[i - 1], stages[i], true) }
  decreases index
  claim stages[index].rows_filled == rows_above(rows, index + 1)

  if index > 0 { all_rows_are_filled(stages, rows, index - 1) }
}
