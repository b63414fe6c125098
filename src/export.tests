import system { FakeDisk, FakeStdout }
import ./model { DrawnRequest, Sample }

with Fs, Disk, FileInfo, FileControl = FakeDisk.new(), Stdout = FakeStdout.new()

fn print_in_patches(contents: [u8], arguments: Str, patch_size: Size) {
  Fs.files["pyramid"] = contents
  options = cli.parse<Options>("export", arguments.words().list())
  pyramid_file.with_open("pyramid", source => {
    print_grid(source, choose_grid(source.raster, source.places, options), patch_size)
  })
}

test "patches and batches leave no seams" (sample: Sample, drawn: DrawnRequest, patch: u8) {
  grid = sample.grid()
  if grid.first_infinity() is not none or grid.cells.size == 1 { return }
  print_in_patches(grid.pyramid_file(), drawn.on(grid).arguments(), 1 + patch % 20)
  expect Stdout.out.utf8() == grid.exported(drawn.on(grid))
}

// A cell of level 1 of a 40 x 30 raster, in the file's order.
type Index = Int where 0 <= it < 20 * 15

test "the first damaged cell is named, and nothing is printed" (a: Index, b: Index, patch: u8) {
  sample = Sample { width: 40, height: 30, holes: 30, readings: :temperatures, seed: 7 }
  var contents = sample.grid().pyramid_file()
  for index in [a, b] { contents[24 + 60 * (index / 20) + 40 + index % 20] = 5 }
  expect print_in_patches(contents, "--level 1", 1 + patch % 50) fails BadPyramid.damaged_cell(
    1,
    min(a, b) % 20,
    min(a, b) / 20,
  )
  expect Stdout.out.is_empty()
}
