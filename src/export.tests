import system { FakeDisk, FakeStdout }
import ./layout { BadPyramid }
import ./model { DrawnRequest, Sample }
import ./samples { sample_grid }

with Fs, Disk, FileInfo, FileControl = FakeDisk.new(), Stdout = FakeStdout.new()

fn print_in_patches(contents: [u8], arguments: Str, patch_size: Size) {
  Fs.files["pyramid"] = contents
  options = cli.parse<Options>("export", arguments.words().list())
  pyramid_file.with_open("pyramid", source => {
    print_grid(source, select(source.raster, source.places, options), patch_size)
  })
}

fn expect_as_model(grid: model.Grid, request: model.Request, patch_size: Size) {
  expected = grid.exported(request) catch cell {
    print_in_patches(grid.pyramid_file(), request.arguments(), patch_size) catch Clash(clash) {
      expect (clash.column, clash.row) == (cell.column, cell.row) and Stdout.out.is_empty()
      return
    }

    panic("{cell} was printed")
  }

  print_in_patches(grid.pyramid_file(), request.arguments(), patch_size)
  expect Stdout.out.utf8() == expected
}

test "patches and batches leave no seams" (sample: Sample, drawn: DrawnRequest, patch: u8) {
  grid = sample.grid()
  if grid.first_infinity() is not none or grid.cells.size == 1 { return }
  expect_as_model(grid, drawn.on(grid), 1 + patch % 20)
}

test "the first clash is named, and nothing is printed" (sample: Sample, patch: u8) {
  // These readings are often 0 or 1, as are their counts.
  grid = Sample { ..sample, readings: :finite_extremes }.grid()
  if grid.cells.size == 1 { return }
  request = model.Request {
    choice: :level(1),
    window: (0, 0, grid.width, grid.height),
    place: [0, 0, 1],
    min_cover: each(0, 50),
    has_counts: each(false, true),
    nodata: each(0, 1),
  }

  expect_as_model(grid, request, 1 + patch % 20)
}

// A cell of level 1 of a 40 x 30 raster, in the file's order.
type Index = Int where 0 <= it < 20 * 15

test "the first damaged cell is named, and nothing is printed" (a: Index, b: Index, patch: u8) {
  var contents = sample_grid(40, 30).pyramid_file()
  for index in [a, b] { contents[24 + 60 * (index / 20) + 40 + index % 20] = 5 }

  // Damage comes before a clash, wherever they are, and many cells have a count of 3.
  arguments = each("--level 1", "--level 1 --counts --nodata 3")
  expect print_in_patches(contents, arguments, 1 + patch % 50) fails BadPyramid.damaged_cell(
    1,
    min(a, b) % 20,
    min(a, b) / 20,
  )
  expect Stdout.out.is_empty()
}
