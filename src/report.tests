test "the table has a line for each level" {
  levels = [
    LevelTime { shape: Shape { width: 43_200, height: 2 }, time: 61_500ms },
    LevelTime { shape: Shape { width: 21_600, height: 1 }, time: 42us },
  ]

  expect total(levels) == 61_500_042us
  expect table_of(levels).lines() == [
    "level      width     height      core time",
    "    1      43200          2   61500.000 ms",
    "    2      21600          1       0.042 ms",
  ]
}
