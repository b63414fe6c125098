import io
import sim
import system { FakeDisk }
import ./draft
import ./model { Grid, Sample }
import ./raster_file

with Fs, Disk, FileInfo, FileControl = FakeDisk.new()

fn build_with(cuts: Cuts) {
  draft.save("pyramid", out => {
    _ = raster_file.with_open("raster", source => write_pyramid(source, out, cuts))
  })
}

fn built(grid: Grid, cuts: Cuts) -> List<u8> {
  io.save("raster", grid.raster_file())
  build_with(cuts)
  io.read("pyramid")
}

test "bands, strips and blocks leave no seams" (sample: Sample, levels: u8, pairs: u8, block: u8) {
  cuts = Cuts {
    band_levels: 1 + levels % 7,
    strip_pairs: 1 + pairs % 9,
    block_size: 1 + Int(block),
  }

  expect built(sample.grid(), cuts) == sample.grid().pyramid_file()
}

test "the last band and the last strip may have any height" {
  (width, height) = (each(1, 19), each(1..=50))
  grid = Sample { width, height, holes: 50, readings: :any_finite, seed: 3 }.grid()
  expect built(grid, Cuts { band_levels: 4, strip_pairs: 3, block_size: 16 }) == grid.pyramid_file()
}

test "a large raster has a few bands for each core, and a small one has just one" {
  expect Cuts(Shape { width: 86_400, height: 43_200 }, 4)
    == Cuts { band_levels: 9, strip_pairs: 1, block_size }
  expect Cuts(Shape { width: 300, height: 300 }, 4).band_levels == 9
  expect Cuts(Shape { width: 0xffff_ffff, height: 1 }, 256).band_levels == 4
  expect Cuts(Shape { width: 1, height: 0xffff_ffff }, 1).band_levels == 27
}

test "whatever fails while several bands are built, the output is the old one or the new one" {
  grid = Sample { width: 3, height: 40, holes: 30, readings: :temperatures, seed: 5 }.grid()
  io.save("raster", grid.raster_file())
  io.save("pyramid", "earlier")
  simulate(() => sim.with_crashes(() => {
    build_with(Cuts { band_levels: 4, strip_pairs: 4, block_size: 32 }) catch _ { return }
    expect Fs.files["pyramid"] == grid.pyramid_file()
  }))

  Disk.restart(Sim.below(9))
  expect Fs.files["pyramid"] == "earlier".bytes or Fs.files["pyramid"] == grid.pyramid_file()
}
