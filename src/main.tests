// These tests run the real main on a simulated machine.
import clock
import server/scenarios {
  CommandResult, main_host, read_file, read_file_bytes, run_command, start_command, wait,
  write_file,
}
import ./core_clock { CoreClock }
import ./model { Grid, Sample }
import ./samples {
  earlier_output, infinity, minus_infinity, nan, sample_grid, three_by_three, twenty,
}
import ./slowing_clock { SlowingClock }
import ./scenes/machine { file_names, infinite_at, printed, refusal, with_tool }

test "the pyramid's file matches the model's" (sample: Sample) with scenarios {
  with_tool(() => {
    write_file("in", sample.grid().raster_file())
    result = run_command("build in out")
    if sample.grid().first_infinity() is some((column, row)) {
      expect result == infinite_at(column, row) and read_file("out") == earlier_output
    } else {
      expect result.exit_code == 0 and read_file_bytes("out") == sample.grid().pyramid_file()
    }
  })
}

// On the simulated machine, computing takes no time, a read takes 2 ms, the draft's sync 4 ms and
// putting it in place 12 ms.
const land_table = """
  level      width     height      core time
      1         10         18       0.000 ms
      2          5          9       0.000 ms
      3          3          5       0.000 ms
      4          2          3       0.000 ms
      5          1          2       0.000 ms
      6          1          1       0.000 ms
  """

test "a build reports each level's time" with scenarios {
  with_tool(() => {
    expect run_command("build land out")
      == CommandResult { stdout: "{land_table}\nbuilt in 18.000 ms, with reading and writing\n" }
  })
}

fn slowing_main() -> u8 {
  with CoreClock = SlowingClock() { main() }
}

test "each time is printed beside its own level" with scenarios {
  land = sample_grid(20, 35).raster_file()
  scenarios.run(slowing_main, autostart: false, files: [("land", land)], () => {
    expect run_command("build land out").stdout.lines() == [
      "level      width     height      core time",
      "    1         10         18       1.000 ms",
      "    2          5          9       3.000 ms",
      "    3          3          5       5.000 ms",
      "    4          2          3       7.000 ms",
      "    5          1          2       9.000 ms",
      "    6          1          1      11.000 ms",
      "built in 18.000 ms, with reading and writing",
    ]
  })
}

fn held_up_main() -> u8 {
  with Clock, FineClock = clock.FakeClock { step: 1000 } { main() }
}

test "however much time passes on the clock, none is core time unless a core spends it"
    with scenarios {
  (command, land) = (each("build land out", "estimate land"), sample_grid(20, 35).raster_file())
  scenarios.run(held_up_main, autostart: false, files: [("land", land)], () => {
    expect run_command(command).stdout.starts_with(land_table)
  })
}

test "an estimate has the same levels as a build" with scenarios {
  with_tool(() => {
    expect run_command("estimate land") == CommandResult {
      stdout: "{land_table}\nabout 0.000 ms on one core, without reading and writing\n",
    }

    expect run_command("estimate out")
      == refusal(1, "bad raster: it doesn't begin with a raster's 12-byte NDR1 header")
  })
}

test "a single cell has no coarser levels" with scenarios {
  with_tool(() => {
    write_file("in", sample_grid(1, 1).raster_file())
    expect run_command("build in out").exit_code == 0
    expect read_file_bytes("out") == concat(["NDP1", [1, 0, 0, 0, 1, 0, 0, 0]])
    expect run_command("estimate in").stdout.lines().size == 2
  })
}

test "a bad input is refused, and the earlier output stays" with scenarios {
  with_tool(() => {
    write_file("short", sample_grid(5, 3).raster_file()[..41])
    write_file("empty", "")
    expect run_command("build short out")
      == refusal(1, "bad raster: a raster of 5 x 3 has 42 bytes, but this file has 41")
    expect run_command("build empty out")
      == refusal(1, "bad raster: it doesn't begin with a raster's 12-byte NDR1 header")
    expect run_command("build missing out") == refusal(1, "missing: no such file or folder")
    expect run_command("build sea").exit_code == 2
    expect read_file("out") == earlier_output
  })
}

// An estimate takes seconds to give up on a core whose time stands still, as the simulated one's
// does. It never finishes if the steps are even, since it takes those for the clock's resolution.
shared type JerkyCore { readings: Int = 0 }

JerkyCore is CoreClock {
  fn nanos(edit self) -> Int {
    @readings += 1
    @readings + @readings / 3 * 1_000_000_000
  }
}

fn jerky_main() -> u8 {
  with CoreClock = JerkyCore {} { main() }
}

test "a raster that has an infinite cell is refused, and the first is named" with scenarios {
  (up, down) = (infinity, minus_infinity)
  (width, cells, column, row) = each<(Int, List<u16>, Int, Int)>(
    (4, [up, down, twenty, twenty, twenty, twenty, twenty, twenty], 0, 0),
    (3, [twenty, twenty, twenty, twenty, twenty, up], 2, 1),
    (3, [twenty, twenty, twenty, twenty, twenty, down], 2, 1),
    (4, [twenty, twenty, twenty, up, up, twenty, twenty, twenty, twenty, up, twenty, twenty], 3, 0),
    (3, [0x7c01, 0x7b7f, nan, 0x7f7f, twenty, nan, nan, nan, up], 2, 2),
    (1, [up], 0, 0),
    (1, [down], 0, 0),
  )
  output = each("out", "empty", "new")
  raster = Grid { width, height: cells.size / width, cells }.raster_file()
  with_tool(() => {
    write_file("in", raster)
    write_file("empty", "")
    names = file_names()
    expect run_command("build in {output}") == infinite_at(column, row)
    expect read_file("out") == earlier_output and read_file("empty") == ""
    expect file_names() == names
  })

  scenarios.run(jerky_main, autostart: false, files: [("in", raster)], () => {
    expect run_command("estimate in").exit_code == 0
  })
}

test "the largest readings and every NaN are accepted" with scenarios {
  positive = [u16(0x7bff)] + List.filled_by(1023, i => u16(0x7c01 + i))
  cells = positive + positive.map(bits => bits | 0x8000)
  grid = Grid { width: 64, height: 32, cells }
  with_tool(() => {
    write_file("in", grid.raster_file())
    expect run_command("build in out").exit_code == 0
    expect read_file_bytes("out") == grid.pyramid_file()
  })
}

test "a raster that changes while it's read fails the build" with scenarios {
  with_tool(() => {
    land = sample_grid(20, 35).raster_file()
    changed = each(land.reversed(), concat([land, [0]]), copy land[..100])
    build = start_command("build land out")
    wait(2ms)
    main_host().edit_disk(disk => disk.write_file("land", changed))
    expect build.wait_for_exit(1s) == 1
    expect build.stderr() == "pyramid: land: it has changed since it was read\n"
    expect read_file("out") == earlier_output
  })
}

test "a disk that's one byte too full is refused, and one that has just enough isn't"
    with scenarios {
  with_tool(() => {
    pyramid = sample_grid(20, 35).pyramid_file()
    main_host().edit_disk(disk => { disk.free_bytes = pyramid.size - 1 })
    expect run_command("build land out") == refusal(1, "out: the disk is full")
    expect read_file("out") == earlier_output

    main_host().edit_disk(disk => { disk.free_bytes = pyramid.size })
    expect run_command("build land out").exit_code == 0
    expect read_file_bytes("out") == pyramid
  })
}

test "a malformed option is refused before the file is looked at" with scenarios {
  (options, message) = each(
    ("--window 0 0 1 1", "exactly one of --level and --fit is needed"),
    ("--level 1 --fit 1", "exactly one of --level and --fit is needed"),
    ("--level 1.0", "--level has to be an integer"),
    ("--fit 0 --fit 1", "--fit was given twice"),
    ("--fit 0", "--fit: has to be at least 1"),
    ("--fit 1 --window 0 0 0 1", "--window: can't be empty"),
    ("--fit 1 --window 0 0 1 -1", "--window: can't be empty"),
    ("--fit 1 --window 0 0 1", "--window needs a value"),
    ("--fit 1 --place 0 0 0.0", "--place: takes decimals"),
    ("--fit 1 --place 0 0 -1", "--place: takes decimals"),
    ("--fit 1 --place 1e3 0 1", "--place: takes decimals"),
    ("--fit 1 --place 0 .5 1", "--place: takes decimals"),
    ("--fit 1 --min-cover 101", "--min-cover"),
    ("--fit 1 --min-cover -1", "--min-cover"),
    ("--fit 1 --min-cover 0.5", "--min-cover"),
    ("--fit 1 --nodata", "--nodata needs a value"),
    ("--fit 1 --nodata -+5", "--nodata needs a value"),
    ("--fit 1 --nodata=-+5", "--nodata must be"),
    ("--fit 1 --nodata=", "--nodata must be"),
    ("--fit 1 --nodata=--5", "--nodata must be"),
    ("--fit 1 --nodata 5 --nodata 5", "--nodata was given twice"),
  )
  with_tool(() => {
    result = run_command("export missing {options}")
    expect result.exit_code == 2 and result.stdout == ""
    expect result.stderr.contains(message)
  })
}

fn given_twice(option: Str) -> CommandResult { refusal(2, "{option} was given twice (see --help)") }

test "--counts is refused if it's given twice, but a file may have that name" with scenarios {
  with_tool(() => {
    for name in ["sea.ndp", "--counts"] { write_file(name, three_by_three().pyramid_file()) }
    write_file("notes.txt", "not a pyramid\n")
    arguments = each(
      "sea.ndp --level 1 --counts --counts",
      "--counts sea.ndp --fit 1 --nodata 0 --counts",
      "notes.txt --counts --level 1 --counts",
    )
    expect run_command("export {arguments}") == given_twice("--counts")
    expect run_command("export --counts --level 1 -- --counts") == printed(
      "ncols 2\nnrows 2\nxllcorner 0\nyllcorner -4\ncellsize 2\nNODATA_value -99999\n4 1\n0 0"
    )
  })
}

test "every option that a command's help lists is refused if it's given twice" with scenarios {
  (command, operands) = each(("build", "a b"), ("estimate", "a"), ("export", "a"))
  with_tool(() => {
    for line in run_command("{command} --help").stdout.lines() {
      if not line.starts_with("  --") { continue }

      // A line has the option and a word for each of its values, and then a wide space.
      words = line.trim().cut_text("  ").0.words().list()
      once = "{words[0]}{" 1".repeat(words.size - 1)}"
      expect run_command("{command} {once} {operands} {once}") == given_twice(words[0])
    }
  })
}

test "a malformed nodata value is refused before the file is looked at" with scenarios {
  value = each("-9999.0", "+5", "1e3", "nan", "-", "0x10", "1_0", "1000000000", "-0000000001", "٣")
  with_tool(() => {
    write_file("notes.txt", "not a pyramid\n")
    result = run_command("export notes.txt --level 1 --nodata {value}")
    expect result.exit_code == 2 and result.stdout == ""
    expect result.stderr.contains("--nodata must be an optional minus and 1 to 9 digits")
  })
}

test "the export's help describes the nodata value" with scenarios {
  with_tool(() => {
    expect run_command("export --help").stdout.contains("--nodata VALUE")
  })
}
