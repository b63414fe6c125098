test "a strip's costs are scaled up to whole levels" {
  levels = scaled(Shape { width: 8000, height: 4000 }.coarser(), [5.0, 8.0])
  expect levels.size == 13
  expect levels[..4].map(level => level.time) == [40ms, 16ms, 4ms, 1ms]
}
