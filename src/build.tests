import io
import sim
import system { FakeDisk }
import tasks
import ./core_clock { CoreClock }
import ./output_file
import ./model { Grid, Sample }
import ./raster_file
import ./samples { earlier_output, infinity, minus_infinity, sample_grid, twenty }
import ./slowing_clock { SlowingClock }

with Fs, Disk, FileInfo, FileControl = FakeDisk.new()
with CoreClock = SlowingClock()

fn fill(out: Draft, cuts: Cuts) -> List<LevelTime> {
  raster_file.with_open("raster", source => write_pyramid(source, out, cuts))
}

fn build_with(cuts: Cuts) { _ = output_file.save("pyramid", out => fill(out, cuts)) }

const three_bands = Cuts { band_levels: 4, strip_pairs: 4, block_size: 32 }

// Saves a raster of 40 rows, and an earlier output.
fn save_tall_grid() -> Grid {
  grid = sample_grid(3, 40)
  io.save("raster", grid.raster_file())
  io.save("pyramid", earlier_output)
  grid
}

fn expect_no_new_output() {
  expect Fs.files["pyramid"] == earlier_output.bytes
  expect Fs.files.keys().sorted() == ["pyramid", "raster"]
}

fn built(grid: Grid, cuts: Cuts) -> List<u8> {
  io.save("raster", grid.raster_file())
  build_with(cuts)
  io.read("pyramid")
}

// Expects the model's pyramid, or a refusal that names the model's cell.
fn expect_like_model(grid: Grid, cuts: Cuts) {
  io.save("pyramid", earlier_output)
  (column, row) = grid.first_infinity() else {
    expect built(grid, cuts) == grid.pyramid_file()
    return
  }

  expect built(grid, cuts) fails BadRaster.infinite_cell(column, row)
  expect_no_new_output()
}

test "bands, strips and blocks leave no seams" (sample: Sample, levels: u8, pairs: u8, block: u8) {
  cuts = Cuts {
    band_levels: 1 + levels % 7,
    strip_pairs: 1 + pairs % 9,
    block_size: 1 + Int(block),
  }

  expect_like_model(sample.grid(), cuts)
}

// Makes the cell at each of these indexes infinite, with the signs in turn.
fn with_infinities(take grid: Grid, indexes: [Int]) -> Grid {
  for turn, index in indexes {
    grid.cells[index] = if turn % 2 == 0 { infinity } else { minus_infinity }
  }

  grid
}

test "the first of a few infinities is named, wherever they are and however the work is cut" (
  sample: Sample,
  spots: [u16; 3],
  levels: u8,
  pairs: u8,
) {
  grid = Sample { ..sample, readings: :finite_extremes }.grid()
  cuts = Cuts { band_levels: 1 + levels % 7, strip_pairs: 1 + pairs % 9, block_size: 32 }
  expect_like_model(
    with_infinities(grid, spots.map(spot => Int(spot) * 7919 % grid.cells.size)),
    cuts,
  )
}

test "a lone infinity is found in any cell" {
  (width, height) = each((1, 1), (1, 37), (37, 1), (9, 19))
  grid = Sample { width, height, holes: 30, readings: :any_finite, seed: 3 }.grid()
  expect_like_model(with_infinities(grid, [each(0..width * height)]), three_bands)
}

test "an infinity is found on either side of where a wide strip is cut into pieces" {
  width = strip_cells - 5
  grid = Grid { width, height: 2, cells: List.filled(2 * width, twenty) }
  index = each(strip_cells - 1, strip_cells, 2 * width - 1)
  expect built(with_infinities(grid, [index]), three_bands) fails BadRaster.infinite_cell(
    index - width,
    1,
  )
}

// The first is at the end of its band, and the others are at the start of theirs.
test "the first infinity is named, whichever core finds one first" {
  grid = with_infinities(save_tall_grid(), [16 * 3 - 1, 16 * 3, 32 * 3])
  simulate(only: [], () => expect_like_model(grid, Cuts { ..three_bands, strip_pairs: 1 }))
}

test "the last band and the last strip may have any height" {
  (width, height) = (each(1, 19), each(1..=50))
  grid = Sample { width, height, holes: 50, readings: :any_finite, seed: 3 }.grid()
  expect built(grid, Cuts { band_levels: 4, strip_pairs: 3, block_size: 16 }) == grid.pyramid_file()
}

test "a large raster has a few bands for each core, and a small one has just one" {
  expect Cuts(Shape { width: 86_400, height: 43_200 }, 4)
    == Cuts { band_levels: 9, strip_pairs: 1, block_size }
  expect Cuts(Shape { width: 300, height: 300 }, 4).band_levels == 9
  expect Cuts(Shape { width: 0xffff_ffff, height: 1 }, 256).band_levels == 4
  expect Cuts(Shape { width: 1, height: 0xffff_ffff }, 1).band_levels == 27
}

// The size of the level that the bands' last rows make up, which stays in memory until they all
// end.
fn kept_size(shape: Shape, core_count: Int) -> Size {
  places = layout.places(shape)
  kept = places.first_items(Cuts(shape, core_count).band_levels).last() else return 0
  kept.shape.height * kept.row_size()
}

test "a wide, short raster doesn't keep more in memory than README.md allows for a whole build" {
  expect kept_size(Shape { width: 1_000_000, height: 2047 }, 4) <= 4 * 15 * 1_000_000
}

// README.md allows each core 15 bytes for each column, and its strip and buffers take up to 12.
test "what's kept in memory depends on the width and the cores, whatever the height" (
  drawn: Shape,
  core_index: u8,
) {
  core_count = 1 + Int(core_index)
  for width in [drawn.width, 1_000_000, 0xffff_ffff] {
    for bits in 1..=32 {
      for height in [drawn.height, (1 << bits) - 1, (1 << (bits - 1)) + 1] {
        if height > (1 << 55) / width { continue }  // No file is that large.
        expect kept_size(Shape { width, height }, core_count) <= core_count * (2 * width + 300_000)
      }
    }
  }
}

test "a disk that's too full fails the build before a cell is read or a byte is written" {
  Fs.free_bytes = save_tall_grid().pyramid_file().size - 1
  writes = Disk.write_at.calls.size
  expect build_with(three_bands) fails io.Error { path: "pyramid", reason: :full, .. }
  expect Disk.write_at.calls.size == writes
  expect Disk.read_at.calls.all(call => call.args.at < layout.header_size)
  expect_no_new_output()
}

test "where space can't be set aside, a build only fails once the disk fills" {
  pyramid = save_tall_grid().pyramid_file()
  refusal = each(system.FsError.unsupported, system.FsError.invalid)
  Fs.free_bytes = pyramid.size / 2
  Disk.reserve.answer_next(:failed(refusal))
  expect build_with(three_bands) fails io.Error { path: "pyramid", reason: :full, .. }
  expect_no_new_output()

  Fs.free_bytes = pyramid.size
  Disk.reserve.answer_next(:failed(refusal))
  build_with(three_bands)
  expect Fs.files["pyramid"] == pyramid
}

type Change = rewritten | longer | shorter | longer_at_the_same_time

fn change_raster(change: Change) {
  if change is not :longer_at_the_same_time { _ = tasks.sleep(1ms) }
  raster = io.open_to_write("raster")
  match change {
    :rewritten => raster.write_at(20, [0, 0])
    :longer | :longer_at_the_same_time => raster.add([0, 0])
    :shorter => raster.resize(raster.size() - 2)
  }
}

test "a raster that changes before or after its bands are read fails the build" {
  (change, is_before) = (each(Change.all), each(true, false))
  _ = save_tall_grid()
  expect output_file.save("pyramid", out => raster_file.with_open("raster", source => {
    if is_before { change_raster(change) }
    _ = write_pyramid(source, out, three_bands)
    if not is_before { change_raster(change) }
  })) fails io.Error { path: "raster", reason: :changed, .. }

  expect_no_new_output()
}

// A simulation has a budget for each case of an `each`, so it tries more faults if crashes have a
// case to themselves.
const all_but_crashes = sim.FaultKind.all.filter(kind => kind is not :crash)

// The cuts are made on copies of the disk, since a drawn one would use up that budget.
fn expect_old_or_new_after_power_cuts(pyramid: [u8]) {
  for seed in 0..9 {
    var disk = Disk.at_snapshot()
    disk.restart(seed)
    expect disk.files["pyramid"] == earlier_output.bytes or disk.files["pyramid"] == pyramid
  }
}

test "whatever fails while several bands are built, the output is the old one or the new one" {
  left_out = each<List<sim.FaultKind>>([:crash], all_but_crashes)
  pyramid = save_tall_grid().pyramid_file()
  sim.with_crashes(() => {
    _ = output_file.save(
      "pyramid",
      out => simulate(except: left_out, () => fill(out, three_bands)),
    ) catch _ {
      return
    }

    expect Fs.files["pyramid"] == pyramid
  })

  expect_old_or_new_after_power_cuts(pyramid)
}

// Most of these faults come in the searches for leftovers, so only some are tried.
test "whatever fails in a whole build of several bands, the output is the old one or the new one" {
  left_out = each<List<sim.FaultKind>>([], [:crash], all_but_crashes)
  pyramid = save_tall_grid().pyramid_file()
  simulate(except: left_out, () => sim.with_crashes(() => {
    build_with(three_bands) catch _ { return }
    expect Fs.files["pyramid"] == pyramid
  }))

  expect_old_or_new_after_power_cuts(pyramid)
}

// Returns each level's time in milliseconds.
fn times_of(width: model.SmallSide, height: model.SmallSide, cuts: Cuts) -> List<Int> {
  io.save("raster", sample_grid(width, height).raster_file())
  times = output_file.save("pyramid", out => fill(out, cuts))
  expect times.map(level => level.shape) == Shape { width, height }.coarser()
  times.map(level => level.time.ms())
}

// Each reading is a millisecond after the last, and a strip of two rows is pooled a row at a time.
test "a level's time adds up over its strips and bands" with CoreClock = SlowingClock.steady(1ms) {
  expect times_of(3, 40, Cuts { band_levels: 6, strip_pairs: 1, block_size: 32 })
    == [20, 10, 5, 3, 2, 1]
  expect times_of(3, 40, Cuts { band_levels: 4, strip_pairs: 1, block_size: 32 })
    == [20, 10, 5, 3, 1, 1]
}

test "the levels above the bands have their own times" {
  expect times_of(60, 8, Cuts { band_levels: 3, strip_pairs: 4, block_size: 32 })
    == [1, 3, 5, 7, 9, 11]
}
