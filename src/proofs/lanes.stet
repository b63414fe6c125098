// Why the parents that a group's lanes work out keep the rules.
part of quick

// Whether these are the row's cells from `x` on.
spec fn Children.are_from(self, row: Row, x: Int) -> Bool {
  every k in 0..span { is_child(row.cell(x + k), @totals[k], @counts[k]) }
}

spec fn is_child(cell: Cell, total: F32, count: Int) -> Bool {
  count == cell.coverage and identical(total, quick_means.total_of(cell))
}

proof fn original_is_child(row: Row, x: Int) {
  require row.kind is :implied

  spec mean = row.cell(x).mean.to_f32()
  claim if mean.is_nan() { is_child(row.cell(x), 0.0, 0) } else { is_child(row.cell(x), mean, 1) }

  if not mean.is_nan() { quick_means.one_reading_is_its_total(row.cell(x)) }
}

spec fn lane_total(upper: Children, lower: Children, k: Int) -> F32 {
  require 0 <= k < lanes

  quick_means.sum(
    upper.totals[2 * k],
    upper.totals[2 * k + 1],
    lower.totals[2 * k],
    lower.totals[2 * k + 1],
  )
}

spec fn lane_coverage(upper: Children, lower: Children, k: Int) -> Int {
  require 0 <= k < lanes

  upper.counts[2 * k] + upper.counts[2 * k + 1] + lower.counts[2 * k] + lower.counts[2 * k + 1]
}

// Whether `parent` is parent k of the group, and its sum is finite.
spec fn is_lane(parent: Cell, upper: Children, lower: Children, k: Int) -> Bool {
  require 0 <= k < lanes

  (total, coverage) = (lane_total(upper, lower, k), lane_coverage(upper, lower, k))
  total.is_finite() and coverage <= 255 and parent == quick_means.parent_of(total, coverage)
}

proof fn group_is_pooled(
  upper: Row,
  lower: Row,
  above: Children,
  below: Children,
  parents: Row,
  x: Size,
) {
  require x + lanes <= parents.width(), are_pooled(upper, lower, parents, x)
  require above.are_from(upper, 2 * x), below.are_from(lower, 2 * x)
  require every k in 0..lanes { is_lane(parents.cell(x + k), above, below, k) }
  claim are_pooled(upper, lower, parents, x + lanes)

  prove every i in x..x + lanes { rows.block_at(upper, lower, i).pools_to(parents.cell(i)) } by {
    lane_is_pooled(upper, lower, above, below, parents.cell(i), x, i - x)
  }
}

proof fn lane_is_pooled(
  upper: Row,
  lower: Row,
  above: Children,
  below: Children,
  parent: Cell,
  x: Size,
  k: Int,
) {
  require 0 <= k < lanes, is_lane(parent, above, below, k)
  require above.are_from(upper, 2 * x), below.are_from(lower, 2 * x)
  claim rows.block_at(upper, lower, x + k).pools_to(parent)

  quick_means.f32_mean_is_right(rows.block_at(upper, lower, x + k))
}
