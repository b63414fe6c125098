import io
import sim
import system { FakeDisk }
import ./draft
import ./model { Grid, Sample }
import ./raster_file

with Fs, Disk, FileInfo, FileControl = FakeDisk.new()

fn build_in_strips(strip_cells: Size) {
  draft.save("pyramid", out => {
    _ = raster_file.with_open("raster", source => write_pyramid(source, out, strip_cells))
  })
}

fn built(grid: Grid, strip_cells: Size) -> List<u8> {
  io.save("raster", grid.raster_file())
  build_in_strips(strip_cells)
  io.read("pyramid")
}

test "strips leave no seams" (sample: Sample, strip_cells: u8) {
  expect built(sample.grid(), 8 * Int(strip_cells)) == sample.grid().pyramid_file()
}

test "the last strip may have any height" {
  (width, height) = (each(1, 19), each(1..=50))
  grid = Sample { width, height, holes: 50, readings: :any_finite, seed: 3 }.grid()
  expect built(grid, 1) == grid.pyramid_file()
}

test "whatever fails while several strips are built, the output is the old one or the new one" {
  grid = Sample { width: 3, height: 40, holes: 30, readings: :temperatures, seed: 5 }.grid()
  io.save("raster", grid.raster_file())
  io.save("pyramid", "earlier")
  simulate(() => sim.with_crashes(() => {
    build_in_strips(1) catch _ { return }
    expect Fs.files["pyramid"] == grid.pyramid_file()
  }))

  Disk.restart(Sim.below(9))
  expect Fs.files["pyramid"] == "earlier".bytes or Fs.files["pyramid"] == grid.pyramid_file()
}
