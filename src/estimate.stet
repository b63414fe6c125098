// Predicts the time that a build will spend on each level, by timing the raster's first rows.
import extra/timing
import ./layout
import ./level { Level }
import ./raster_file { RasterFile }
import ./report { LevelTime }
import ./shape { Shape }

const options = timing.Options { time_per_case: 100ms, rounds: 20 }
const sample_levels = 4
const sample_cells = 1 << 18
const max_sample_width = 1 << 17

pub fn level_times(source: RasterFile) -> List<LevelTime> {
  shape = sample_shape(source.shape)
  var sample = List.filled(level.size_of(shape, :implied), u8(0))
  source.read_from_row(0, edit sample)
  scaled(source.shape.coarser(), nanos_per_parent(shape, sample))
}

// A sample is timed many times over, so a very wide strip would take longer than the build.
fn sample_shape(raster: Shape) -> Shape {
  height = max(sample_cells / raster.width, 1).round_up(1 << sample_levels)
  Shape { width: min(raster.width, max_sample_width), height: min(height, raster.height) }
}

// Measures the first few levels above a sample.
fn nanos_per_parent(take shape: Shape, take bytes: List<u8>) -> List<F64> {
  var costs = List<F64>()
  for number in 1..=sample_levels {
    children = Level { shape, kind: layout.counts_of(number - 1), bytes }
    kind = layout.counts_of(number)
    var parents = children.halved(kind)
    inputs = timing.inputs([kind])
    measured = timing.run(options, (edit bench) => {
      bench.time("level {number}", inputs, input => {
        children.halve(input, edit parents)
        parents[0]
      })
    })

    (shape, bytes) = (shape.halved(), parents)
    costs.push(measured.cases[0].median() / F64(shape.width * shape.height))
  }

  costs
}

// A level above those that were measured is taken to cost as much for each cell as the last one.
fn scaled(shapes: [Shape], costs: [F64]) -> List<LevelTime> {
  List.filled_by(shapes.size, index => {
    shape = shapes[index]
    nanos = costs[min(index, costs.size - 1)] * F64(shape.width * shape.height)
    time = Duration.from_float_seconds(nanos / 1e9) else panic("no file takes that long")
    LevelTime { shape, time }
  })
}
