import random

test "the paired loop matches the plain one, at widths around a vector's" {
  (width, has_lower) = (each(0..140), each(true, false))
  var rng = random.new(u64(width))
  coverage = List.filled_by(2 * width, _ => rng.below(3) * rng.below(1 << 40))
  means = coverage.map(count => if count == 0 {
    hole.mean
  } else {
    F16.from_bits(u16(rng.below(0x7c01)))
  })

  end = if has_lower { 2 * width } else { width }
  upper = Row { means: means[..width], coverage: coverage[..width] }
  lower = Row { means: means[width..end], coverage: coverage[width..end] }

  var fast = (List.filled((width + 1) / 2, hole.mean), List.filled((width + 1) / 2, -1))
  var plain = copy fast
  pool_rows(upper, lower, edit fast.0, edit fast.1)
  plain_pool_rows(upper, lower, edit plain.0, edit plain.1)
  expect fast == plain
}
