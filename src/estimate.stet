// Predicts the time that a build will spend on each level, by timing a sample of the raster.
import extra/timing
import ./core_clock { CoreTimeOnly }
import ./layout
import ./level { Level }
import ./proofs/counts { can_halve }
import ./raster_file { RasterFile }
import ./report { LevelTime }
import ./shape { Shape }

const options = timing.Options { time_per_case: 100ms, rounds: 20 }
const sample_levels = 4
const sample_cells = 1 << 18
const max_sample_width = 1024

// The side of the square of cells beneath one cell of the last level that's measured.
const span = 1 << sample_levels

// Some readings take several times as long as others, so a sample is a stack of patches from all
// over the raster.
const patches = 16

// A few rows of level `number`.
type Sample { number: Size, shape: Shape, bytes: List<u8> }
  where bytes.size == level.size_of(shape, layout.counts_of(number))
  claim can_halve(Level { shape: @shape, kind: layout.counts_of(@number), bytes: @bytes }, @number)

pub fn level_times(source: RasterFile) -> List<LevelTime> {
  sample = read_sample(source)
  with FineClock = CoreTimeOnly {} { scaled(source.shape.coarser(), nanos_per_parent(sample)) }
}

fn read_sample(source: RasterFile) -> Sample {
  (raster, shape) = (source.shape, sample_shape(source.shape))
  patch_height = shape.height.ceil_div(patches).round_up(span)
  rows_per_read = if shape.width == raster.width { patch_height } else { 1 }
  row_size = level.row_size(shape.width, :implied)
  var bytes = List.filled(level.size_of(shape, :implied), u8(0))
  for y in 0..shape.height by rows_per_read {
    // The patches go down in order, and across in steps of 7, which visit each position once.
    patch = y / patch_height
    left = shift(raster.width - shape.width, 7 * patch % patches)
    top = y + shift(raster.height - shape.height, patch)
    end = min(y + rows_per_read, shape.height)
    source.read_from(left, top, edit bytes[y * row_size..end * row_size])
  }

  Sample { number: 0, shape, bytes }
}

fn sample_shape(raster: Shape) -> Shape {
  width = min(raster.width, max_sample_width)
  Shape { width, height: min((sample_cells / width).round_up(patches * span), raster.height) }
}

// Spreads the patches' positions evenly over the room that they have, without cutting a block.
fn shift(room: Size, position: Size) -> Size {
  require position < patches
  claim result <= room

  room * (2 * position + 1) / (2 * patches) / span * span
}

fn Sample.level(self) -> Level {
  Level { shape: @shape, kind: layout.counts_of(@number), bytes: @bytes }
}

fn Sample.halved(self) -> Sample {
  (number, shape) = (@number + 1, @shape.halved())
  kind = layout.counts_of(number)
  bytes = @level().halved(kind)
  proof counts.parents_can_be_halved(@level(), Level { shape, kind, bytes }, @number)
  Sample { number, shape, bytes }
}

// Measures the first few levels above a sample.
fn nanos_per_parent(take sample: Sample) -> List<F64> {
  var costs = List<F64>()
  for number in 1..=sample_levels {
    inputs = timing.inputs([copy sample])
    sample = sample.halved()
    var parents = copy sample.bytes
    measured = timing.run(options, (edit bench) => {
      bench.time("level {number}", inputs, children => {
        children.level().halve(layout.counts_of(children.number + 1), edit parents)
        parents[0]
      })
    })

    costs.push(measured.cases[0].median() / F64(sample.shape.width * sample.shape.height))
  }

  costs
}

// A level above those that were measured is taken to cost as much for each cell as the last one.
fn scaled(shapes: [Shape], costs: [F64]) -> List<LevelTime> {
  List.filled_by(shapes.size, index => {
    shape = shapes[index]
    nanos = costs[min(index, costs.size - 1)] * F64(shape.width * shape.height)
    time = Duration.from_float_seconds(nanos / 1e9) else panic("no file takes that long")
    LevelTime { shape, time }
  })
}
