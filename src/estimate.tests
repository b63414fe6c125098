test "a strip's costs are scaled up to whole levels" {
  levels = scaled(Shape { width: 8000, height: 4000 }.coarser(), [5.0, 8.0])
  expect levels.size == 13
  expect levels[..4].map(level => level.time) == [40ms, 16ms, 4ms, 1ms]
}

test "a sample is a strip, but no wider than is quick to time" {
  expect sample_shape(Shape { width: 5, height: 3 }) == Shape { width: 5, height: 3 }
  expect sample_shape(Shape { width: 4096, height: 4096 }) == Shape { width: 4096, height: 64 }
  expect sample_shape(Shape { width: 200_000_000, height: 17 })
    == Shape { width: 131_072, height: 16 }
}
