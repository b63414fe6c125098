import half { F16 }
import ./layout
import ./model { Grid, ModelLevel, Sample }

fn decoded(level: Level) -> ModelLevel {
  var cells = List<Cell>()
  for y in 0..level.shape.height {
    for x in 0..level.shape.width { cells.push(level.row(y).cell(x)) }
  }

  bits = cells.map(cell => cell.mean.bits())
  ModelLevel {
    grid: Grid { width: level.shape.width, height: level.shape.height, cells: bits },
    coverage: cells.map(cell => cell.coverage),
  }
}

fn levels_above(grid: Grid) -> List<ModelLevel> {
  var levels = List<ModelLevel>()
  var shape = Shape { width: grid.width, height: grid.height }, bytes = grid.bytes()
  for number in 1..=shape.coarser().size {
    kind = layout.counts_of(number)
    parents = Level { shape, kind: layout.counts_of(number - 1), bytes }.halved(kind)
    (shape, bytes) = (shape.halved(), parents)
    levels.push(decoded(Level { shape, kind, bytes }))
  }

  levels
}

fn bits_of(values: [F32]) -> List<u16> { values.map(value => F16.from_f32(value).bits()) }

test "a lonely reading can't outweigh a well-covered neighbor" {
  nan = F32.nan()
  cells = bits_of([10.0, 10.0, 60.0, 10.0, 10.0, nan, nan, nan, nan])
  expect levels_above(Grid { width: 3, height: 3, cells }) == [
    ModelLevel {
      grid: Grid { width: 2, height: 2, cells: bits_of([10.0, 60.0, nan, nan]) },
      coverage: [4, 1, 0, 0],
    },
    ModelLevel { grid: Grid { width: 1, height: 1, cells: bits_of([20.0]) }, coverage: [5] },
  ]
}

test "every small shape matches the model" {
  grid = Sample {
    width: each(1..10),
    height: each(1..10),
    holes: 40,
    readings: :any_finite,
    seed: 1,
  }.grid()

  expect levels_above(grid) == model.pyramid(grid)
}

test "every level matches the model" (sample: Sample) {
  expect levels_above(sample.grid()) == model.pyramid(sample.grid())
}
