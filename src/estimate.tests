import io
import system { FakeDisk }
import ./model { Grid }
import ./raster_file

with Fs, Disk, FileInfo, FileControl = FakeDisk.new()

test "a sample's costs are scaled up to whole levels" {
  levels = scaled(Shape { width: 8000, height: 4000 }.coarser(), [5.0, 8.0])
  expect levels.size == 13
  expect levels[..4].map(level => level.time) == [40ms, 16ms, 4ms, 1ms]
}

test "a sample is no larger than is quick to time" {
  expect sample_shape(Shape { width: 5, height: 3 }) == Shape { width: 5, height: 3 }
  expect sample_shape(Shape { width: 4096, height: 4096 }) == Shape { width: 1024, height: 256 }
  expect sample_shape(Shape { width: 200_000_000, height: 17 }) == Shape { width: 1024, height: 17 }
}

fn sample_of(width: Int, height: Int, cell: fn(Int, Int) -> u16) -> Grid {
  cells = List.filled_by(width * height, i => cell(i % width, i / width))
  io.save("raster", Grid { width, height, cells }.raster_file())
  Sample { shape, bytes, .. } = raster_file.with_open("raster", source => read_sample(source))
  Grid {
    width: shape.width,
    height: shape.height,
    cells: List.filled_by(bytes.size / 2, i => bytes.load_le16(2 * i)),
  }
}

test "each quarter of a raster, across or down, is about a quarter of its sample" {
  (width, height) = each((8, 100_003), (700, 3001), (5001, 300), (20_000, 256))
  is_across = each(false, true)
  sample =
    sample_of(width, height, (x, y) => u16(if is_across { 4 * x / width } else { 4 * y / height }))
  for quarter in 0..4 {
    expect 15 <= 100 * sample.cells.count(cell => cell == quarter) / sample.cells.size <= 35
  }
}

// How long a block takes depends on how alike its children are.
test "the blocks of a sample's levels are blocks of the raster" {
  (width, height) = each((1, 1), (40, 19), (3, 200_003), (1025, 257), (5001, 300), (140_001, 17))
  sample = sample_of(width, height, (x, y) => u16(x % 256 + 256 * (y % 256)))
  for i, cell in sample.cells {
    (x, y) = (i % sample.width, i / sample.width)
    corner = sample.cells[(y - y % 16) * sample.width + x - x % 16]
    expect corner & 0x0f0f == 0 and cell == Int(corner) + x % 16 + 256 * (y % 16)
  }
}
