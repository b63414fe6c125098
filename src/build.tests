import io
import system { FakeDisk }
import ./draft
import ./model { Grid, Sample }
import ./raster_file

with Fs, Disk, FileInfo, FileControl = FakeDisk.new()

fn built(grid: Grid, strip_cells: Size) -> List<u8> {
  io.save("raster", grid.raster_file())
  draft.save("pyramid", out => {
    _ = raster_file.with_open("raster", source => write_pyramid(source, out, strip_cells))
  })

  io.read("pyramid")
}

test "strips leave no seams" (sample: Sample, strip_cells: u8) {
  expect built(sample.grid(), 8 * Int(strip_cells)) == sample.grid().pyramid_file()
}

test "the last strip may have any height" {
  (width, height) = (each(1, 19), each(1..=50))
  grid = Sample { width, height, holes: 50, readings: :any_finite, seed: 3 }.grid()
  expect built(grid, 1) == grid.pyramid_file()
}
