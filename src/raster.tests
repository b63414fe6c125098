import ./model { Grid, ModelLevel, Sample }

fn levels_above(grid: Grid) -> List<ModelLevel> {
  raster = Raster { shape: Shape { width: grid.width, height: grid.height }, bytes: grid.bytes() }
  var levels = List<ModelLevel>(), current = raster.halved()
  for _ in raster.shape.coarser() {
    cells = current.means.map(mean => mean.bits())
    means = Grid { width: current.shape.width, height: current.shape.height, cells }
    levels.push(ModelLevel { grid: means, coverage: current.coverage })
    current = current.halved()
  }

  levels
}

fn bits_of(values: [F32]) -> List<u16> { values.map(value => F16.from_f32(value).bits()) }

test "a lonely reading can't outweigh a well-covered neighbor" {
  nan = F32.nan()
  cells = bits_of([10.0, 10.0, 60.0, 10.0, 10.0, nan, nan, nan, nan])
  expect levels_above(Grid { width: 3, height: 3, cells }) == [
    ModelLevel {
      grid: Grid { width: 2, height: 2, cells: bits_of([10.0, 60.0, nan, nan]) },
      coverage: [4, 1, 0, 0],
    },
    ModelLevel { grid: Grid { width: 1, height: 1, cells: bits_of([20.0]) }, coverage: [5] },
  ]
}

test "every small shape matches the model" {
  grid = Sample {
    width: each(1..10),
    height: each(1..10),
    holes: 40,
    readings: :any_finite,
    seed: 1,
  }.grid()

  expect levels_above(grid) == model.pyramid(grid)
}

test "every level matches the model" (sample: Sample) {
  expect levels_above(sample.grid()) == model.pyramid(sample.grid())
}
