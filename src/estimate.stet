// Predicts the time that a build will spend on each level, by timing the raster's first rows.
import extra/timing
import ./layout
import ./level { Level }
import ./proofs/counts { can_halve }
import ./raster_file { RasterFile }
import ./report { LevelTime }
import ./shape { Shape }

const options = timing.Options { time_per_case: 100ms, rounds: 20 }
const sample_levels = 4
const sample_cells = 1 << 18
const max_sample_width = 1 << 17

// A few rows of level `number`.
type Sample { number: Size, shape: Shape, bytes: List<u8> }
  where bytes.size == level.size_of(shape, layout.counts_of(number))
  claim can_halve(Level { shape: @shape, kind: layout.counts_of(@number), bytes: @bytes }, @number)

pub fn level_times(source: RasterFile) -> List<LevelTime> {
  scaled(source.shape.coarser(), nanos_per_parent(read_sample(source)))
}

fn read_sample(source: RasterFile) -> Sample {
  shape = sample_shape(source.shape)
  var bytes = List.filled(level.size_of(shape, :implied), u8(0))
  source.read_from_row(0, edit bytes)
  Sample { number: 0, shape, bytes }
}

// A sample is timed many times over, so a very wide strip would take longer than the build.
fn sample_shape(raster: Shape) -> Shape {
  height = max(sample_cells / raster.width, 1).round_up(1 << sample_levels)
  Shape { width: min(raster.width, max_sample_width), height: min(height, raster.height) }
}

fn Sample.level(self) -> Level {
  Level { shape: @shape, kind: layout.counts_of(@number), bytes: @bytes }
}

fn Sample.halved(self) -> Sample {
  (number, shape) = (@number + 1, @shape.halved())
  kind = layout.counts_of(number)
  bytes = @level().halved(kind)
  proof counts.parents_can_be_halved(@level(), Level { shape, kind, bytes }, @number)
  Sample { number, shape, bytes }
}

// Measures the first few levels above a sample.
fn nanos_per_parent(take sample: Sample) -> List<F64> {
  var costs = List<F64>()
  for number in 1..=sample_levels {
    inputs = timing.inputs([copy sample])
    sample = sample.halved()
    var parents = copy sample.bytes
    measured = timing.run(options, (edit bench) => {
      bench.time("level {number}", inputs, children => {
        children.level().halve(layout.counts_of(children.number + 1), edit parents)
        parents[0]
      })
    })

    costs.push(measured.cases[0].median() / F64(sample.shape.width * sample.shape.height))
  }

  costs
}

// A level above those that were measured is taken to cost as much for each cell as the last one.
fn scaled(shapes: [Shape], costs: [F64]) -> List<LevelTime> {
  List.filled_by(shapes.size, index => {
    shape = shapes[index]
    nanos = costs[min(index, costs.size - 1)] * F64(shape.width * shape.height)
    time = Duration.from_float_seconds(nanos / 1e9) else panic("no file takes that long")
    LevelTime { shape, time }
  })
}
