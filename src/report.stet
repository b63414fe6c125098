// The table of timings that the commands print.
import ./shape { Shape }

pub data LevelTime { shape: Shape, time: Duration }

pub fn milliseconds(time: Duration) -> Text { "{(time.float_seconds() * 1000.0).to_fixed(3)} ms" }

pub fn total(levels: [LevelTime]) -> Duration {
  var sum = 0s
  for level in levels { sum += level.time }
  sum
}

// Takes the levels in order, finest first.
pub fn table_of(levels: [LevelTime]) -> Text {
  var text = line("level", "width", "height", "core time")
  for index, level in levels {
    text += line(
      "{index + 1}",
      "{level.shape.width}",
      "{level.shape.height}",
      milliseconds(level.time),
    )
  }

  text
}

fn line(number: Str, width: Str, height: Str, time: Str) -> Text {
  "{number.pad_start(5)} {width.pad_start(10)} {height.pad_start(10)} {time.pad_start(14)}\n"
}
