import system { FakeDisk }
import ./model { Sample }
import ./samples { sample_grid }

with Fs, Disk, FileInfo, FileControl = FakeDisk.new()

fn raster_of(contents: [u8]) -> Shape {
  Fs.files["pyramid"] = contents
  with_open("pyramid", source => source.raster)
}

// It has 186 bytes.
fn five_levels() -> List<u8> { sample_grid(19, 3).pyramid_file() }

fn header(width: u32, height: u32) -> List<u8> {
  concat(["NDP1", width.le_bytes(), height.le_bytes()])
}

test "a pyramid of any shape is opened" (sample: Sample) {
  expect raster_of(sample.grid().pyramid_file())
    == Shape { width: sample.width, height: sample.height }
}

test "a pyramid that's too short or too long is refused" {
  size = each(12, 185, 187, 198)
  expect raster_of(concat([five_levels(), [0; 12]])[..size]) fails BadPyramid.wrong_size(
    Shape { width: 19, height: 3 },
    size,
  )
}

test "a damaged first header is refused" {
  expect raster_of(five_levels()[..each(0, 4, 11)]) fails BadPyramid.not_a_pyramid
  expect raster_of(concat(["NDR1", five_levels()[4..]])) fails BadPyramid.not_a_pyramid
  expect raster_of(header(0, 1)) fails BadPyramid.no_cells
  expect raster_of(header(1, 0)) fails BadPyramid.no_cells

  // The size of this pyramid doesn't fit in an Int.
  expect raster_of(header(0xffff_ffff, 0xffff_ffff)) fails BadPyramid.wrong_size(_, 12)
}

test "each byte of each level's header is checked" {
  (number, start) = each((1, 12), (2, 84), (3, 111), (4, 132), (5, 164))
  var contents = five_levels()
  contents[start + each(0..12)] ^= 1
  expect raster_of(contents) fails BadPyramid.wrong_level_header(number)
}

test "both ways of reading give the model's cells" (sample: Sample, picks: [u8; 6]) {
  levels = model.pyramid(sample.grid())
  if levels.is_empty() { return }
  index = picks[0] % levels.size
  (grid, coverage) = (levels[index].grid, levels[index].coverage)
  (left, top) = (picks[1] % grid.width, picks[2] % grid.height)
  right = left + 1 + picks[3] % (grid.width - left)
  patch = Window { left, top, right, bottom: top + 1 + picks[4] % (grid.height - top) }
  var expected = List<(Int, u16, Int)>(), found = List<(Int, u16, Int)>()
  for y in top..patch.bottom {
    for i in y * grid.width + left..y * grid.width + right {
      expected.push((y, grid.cells[i], coverage[i]))
    }
  }

  Fs.files["pyramid"] = sample.grid().pyramid_file()
  source = checked(io.open("pyramid"))
  place = source.places[index]
  if each(true, false) {
    source.read_whole_rows(place, patch, 1 + picks[5] % 4, (y, row) => add_row(edit found, y, row))
  } else {
    source.read_parts_of_rows(place, patch, (y, row) => add_row(edit found, y, row))
  }

  expect found == expected
}

fn add_row(edit cells: List<(Int, u16, Int)>, y: Int, row: Row) {
  for x in 0..row.width() {
    cells.push((y, row.cell(x).mean.bits(), row.cell(x).coverage))
  }
}
