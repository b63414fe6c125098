// Predicts the time that a build will spend on each level, by timing the raster's first strip.
import extra/timing
import ./build
import ./layout
import ./level { Level }
import ./raster { Raster }
import ./raster_file { RasterFile }
import ./report { LevelTime }
import ./shape { Shape }

const options = timing.Options { time_per_case: 100ms, rounds: 20 }
const max_sample_width = 1 << 17

pub fn level_times(source: RasterFile) -> List<LevelTime> {
  sample = source.read_cells(0, sample_shape(source.shape))
  scaled(source.shape.coarser(), nanos_per_parent(sample))
}

// A sample is timed many times over, so a very wide strip would take longer than the build.
fn sample_shape(raster: Shape) -> Shape {
  Shape { width: min(raster.width, max_sample_width), height: build.rows_per_strip(raster) }
}

// Measures each of the levels that a build takes a strip through.
fn nanos_per_parent(strip: Raster) -> List<F64> {
  var level = strip.halved()
  var costs: List<F64> = [measure(1, strip, level.means.size, Raster.halved)]
  for number in 2..=build.strip_levels {
    next = level.halved()
    costs.push(measure(number, level, next.means.size, Level.halved))
    level = next
  }

  costs
}

fn measure<T: Copy>(number: Int, children: T, parents: Size, halve: fn(T) -> Level) -> F64 {
  inputs = timing.inputs([children])
  measured = timing.run(options, (edit bench) => {
    bench.time("level {number}", inputs, input => layout.level_rows(number, halve(input)))
  })

  measured.cases[0].median() / F64(parents)
}

// A level above those that were measured is taken to cost as much for each cell as the last one.
fn scaled(shapes: [Shape], costs: [F64]) -> List<LevelTime> {
  List.filled_by(shapes.size, index => {
    shape = shapes[index]
    nanos = costs[min(index, costs.size - 1)] * F64(shape.width * shape.height)
    time = Duration.from_float_seconds(nanos / 1e9) else panic("no file takes that long")
    LevelTime { shape, time }
  })
}
