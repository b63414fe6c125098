// What a build writes, and which rasters it refuses.
import server/scenarios {
  main_host, read_file, read_file_bytes, run_command, start_command, wait, write_file,
}
import /src/core_clock { CoreClock }
import /src/main
import /src/model { Grid, Sample }
import /src/samples { earlier_output, infinity, minus_infinity, nan, sample_grid, twenty }
import ./machine { file_names, infinite_at, refusal, with_tool }

test "the pyramid's file matches the model's" (sample: Sample) with scenarios {
  with_tool(() => {
    write_file("in", sample.grid().raster_file())
    result = run_command("build in out")
    if sample.grid().first_infinity() is some((column, row)) {
      expect result == infinite_at(column, row) and read_file("out") == earlier_output
    } else {
      expect result.exit_code == 0 and read_file_bytes("out") == sample.grid().pyramid_file()
    }
  })
}

test "a single cell has no coarser levels" with scenarios {
  with_tool(() => {
    write_file("in", sample_grid(1, 1).raster_file())
    expect run_command("build in out").exit_code == 0
    expect read_file_bytes("out") == concat(["NDP1", [1, 0, 0, 0, 1, 0, 0, 0]])
    expect run_command("estimate in").stdout.lines().size == 2
  })
}

test "the largest readings and every NaN are accepted" with scenarios {
  positive = [u16(0x7bff)] + List.filled_by(1023, i => u16(0x7c01 + i))
  cells = positive + positive.map(bits => bits | 0x8000)
  grid = Grid { width: 64, height: 32, cells }
  with_tool(() => {
    write_file("in", grid.raster_file())
    expect run_command("build in out").exit_code == 0
    expect read_file_bytes("out") == grid.pyramid_file()
  })
}

test "a bad input is refused, and the earlier output stays" with scenarios {
  with_tool(() => {
    write_file("short", sample_grid(5, 3).raster_file()[..41])
    write_file("empty", "")
    expect run_command("build short out")
      == refusal(1, "bad raster: a raster of 5 x 3 has 42 bytes, but this file has 41")
    expect run_command("build empty out")
      == refusal(1, "bad raster: it doesn't begin with a raster's 12-byte NDR1 header")
    expect run_command("build missing out") == refusal(1, "missing: no such file or folder")
    expect run_command("build sea").exit_code == 2
    expect read_file("out") == earlier_output
  })
}

// An estimate takes seconds to give up on a core whose time stands still, as the simulated one's
// does. It never finishes if the steps are even, since it takes those for the clock's resolution.
shared type JerkyCore { readings: Int = 0 }

JerkyCore is CoreClock {
  fn nanos(edit self) -> Int {
    @readings += 1
    @readings + @readings / 3 * 1_000_000_000
  }
}

fn jerky_main() -> u8 {
  with CoreClock = JerkyCore {} { main.main() }
}

test "a raster that has an infinite cell is refused, and the first is named" with scenarios {
  (up, down) = (infinity, minus_infinity)
  (width, cells, column, row) = each<(Int, List<u16>, Int, Int)>(
    (4, [up, down, twenty, twenty, twenty, twenty, twenty, twenty], 0, 0),
    (3, [twenty, twenty, twenty, twenty, twenty, up], 2, 1),
    (3, [twenty, twenty, twenty, twenty, twenty, down], 2, 1),
    (4, [twenty, twenty, twenty, up, up, twenty, twenty, twenty, twenty, up, twenty, twenty], 3, 0),
    (3, [0x7c01, 0x7b7f, nan, 0x7f7f, twenty, nan, nan, nan, up], 2, 2),
    (1, [up], 0, 0),
    (1, [down], 0, 0),
  )
  output = each("out", "empty", "new")
  raster = Grid { width, height: cells.size / width, cells }.raster_file()
  with_tool(() => {
    write_file("in", raster)
    write_file("empty", "")
    names = file_names()
    expect run_command("build in {output}") == infinite_at(column, row)
    expect read_file("out") == earlier_output and read_file("empty") == ""
    expect file_names() == names
  })

  scenarios.run(jerky_main, autostart: false, files: [("in", raster)], () => {
    expect run_command("estimate in").exit_code == 0
  })
}

test "a raster that changes while it's read fails the build" with scenarios {
  with_tool(() => {
    land = sample_grid(20, 35).raster_file()
    changed = each(land.reversed(), concat([land, [0]]), copy land[..100])
    build = start_command("build land out")
    wait(2ms)
    main_host().edit_disk(disk => disk.write_file("land", changed))
    expect build.wait_for_exit(1s) == 1
    expect build.stderr() == "pyramid: land: it has changed since it was read\n"
    expect read_file("out") == earlier_output
  })
}

test "a disk that's one byte too full is refused, and one that has just enough isn't"
    with scenarios {
  with_tool(() => {
    pyramid = sample_grid(20, 35).pyramid_file()
    main_host().edit_disk(disk => { disk.free_bytes = pyramid.size - 1 })
    expect run_command("build land out") == refusal(1, "out: the disk is full")
    expect read_file("out") == earlier_output

    main_host().edit_disk(disk => { disk.free_bytes = pyramid.size })
    expect run_command("build land out").exit_code == 0
    expect read_file_bytes("out") == pyramid
  })
}
