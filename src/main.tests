// These tests run the real main on a simulated machine.
import clock
import file_details
import unix
import server/scenarios {
  CommandResult, check_all_or_nothing, check_concurrent, main_host, read_file, read_file_bytes,
  run_command, start_command, wait, write_file,
}
import ./core_clock { CoreClock }
import ./model { Grid, Sample }
import ./samples {
  earlier_output, infinity, minus_infinity, nan, sample_grid, three_by_three, twenty,
}
import ./slowing_clock { SlowingClock }
import ./scenes/machine { file_names, infinite_at, printed, refusal, with_tool }

test "the pyramid's file matches the model's" (sample: Sample) with scenarios {
  with_tool(() => {
    write_file("in", sample.grid().raster_file())
    result = run_command("build in out")
    if sample.grid().first_infinity() is some((column, row)) {
      expect result == infinite_at(column, row) and read_file("out") == earlier_output
    } else {
      expect result.exit_code == 0 and read_file_bytes("out") == sample.grid().pyramid_file()
    }
  })
}

// On the simulated machine, computing takes no time, a read takes 2 ms, the draft's sync 4 ms and
// putting it in place 12 ms.
const land_table = """
  level      width     height      core time
      1         10         18       0.000 ms
      2          5          9       0.000 ms
      3          3          5       0.000 ms
      4          2          3       0.000 ms
      5          1          2       0.000 ms
      6          1          1       0.000 ms
  """

test "a build reports each level's time" with scenarios {
  with_tool(() => {
    expect run_command("build land out")
      == CommandResult { stdout: "{land_table}\nbuilt in 18.000 ms, with reading and writing\n" }
  })
}

fn slowing_main() -> u8 {
  with CoreClock = SlowingClock() { main() }
}

test "each time is printed beside its own level" with scenarios {
  land = sample_grid(20, 35).raster_file()
  scenarios.run(slowing_main, autostart: false, files: [("land", land)], () => {
    expect run_command("build land out").stdout.lines() == [
      "level      width     height      core time",
      "    1         10         18       1.000 ms",
      "    2          5          9       3.000 ms",
      "    3          3          5       5.000 ms",
      "    4          2          3       7.000 ms",
      "    5          1          2       9.000 ms",
      "    6          1          1      11.000 ms",
      "built in 18.000 ms, with reading and writing",
    ]
  })
}

fn held_up_main() -> u8 {
  with Clock, FineClock = clock.FakeClock { step: 1000 } { main() }
}

test "however much time passes on the clock, none is core time unless a core spends it"
    with scenarios {
  (command, land) = (each("build land out", "estimate land"), sample_grid(20, 35).raster_file())
  scenarios.run(held_up_main, autostart: false, files: [("land", land)], () => {
    expect run_command(command).stdout.starts_with(land_table)
  })
}

test "an estimate has the same levels as a build" with scenarios {
  with_tool(() => {
    expect run_command("estimate land") == CommandResult {
      stdout: "{land_table}\nabout 0.000 ms on one core, without reading and writing\n",
    }

    expect run_command("estimate out")
      == refusal(1, "bad raster: it doesn't begin with a raster's 12-byte NDR1 header")
  })
}

test "a single cell has no coarser levels" with scenarios {
  with_tool(() => {
    write_file("in", sample_grid(1, 1).raster_file())
    expect run_command("build in out").exit_code == 0
    expect read_file_bytes("out") == concat(["NDP1", [1, 0, 0, 0, 1, 0, 0, 0]])
    expect run_command("estimate in").stdout.lines().size == 2
  })
}

test "a bad input is refused, and the earlier output stays" with scenarios {
  with_tool(() => {
    write_file("short", sample_grid(5, 3).raster_file()[..41])
    write_file("empty", "")
    expect run_command("build short out")
      == refusal(1, "bad raster: a raster of 5 x 3 has 42 bytes, but this file has 41")
    expect run_command("build empty out")
      == refusal(1, "bad raster: it doesn't begin with a raster's 12-byte NDR1 header")
    expect run_command("build missing out") == refusal(1, "missing: no such file or folder")
    expect run_command("build sea").exit_code == 2
    expect read_file("out") == earlier_output
  })
}

// An estimate takes seconds to give up on a core whose time stands still, as the simulated one's
// does. It never finishes if the steps are even, since it takes those for the clock's resolution.
shared type JerkyCore { readings: Int = 0 }

JerkyCore is CoreClock {
  fn nanos(edit self) -> Int {
    @readings += 1
    @readings + @readings / 3 * 1_000_000_000
  }
}

fn jerky_main() -> u8 {
  with CoreClock = JerkyCore {} { main() }
}

test "a raster that has an infinite cell is refused, and the first is named" with scenarios {
  (up, down) = (infinity, minus_infinity)
  (width, cells, column, row) = each<(Int, List<u16>, Int, Int)>(
    (4, [up, down, twenty, twenty, twenty, twenty, twenty, twenty], 0, 0),
    (3, [twenty, twenty, twenty, twenty, twenty, up], 2, 1),
    (3, [twenty, twenty, twenty, twenty, twenty, down], 2, 1),
    (4, [twenty, twenty, twenty, up, up, twenty, twenty, twenty, twenty, up, twenty, twenty], 3, 0),
    (3, [0x7c01, 0x7b7f, nan, 0x7f7f, twenty, nan, nan, nan, up], 2, 2),
    (1, [up], 0, 0),
    (1, [down], 0, 0),
  )
  output = each("out", "empty", "new")
  raster = Grid { width, height: cells.size / width, cells }.raster_file()
  with_tool(() => {
    write_file("in", raster)
    write_file("empty", "")
    names = file_names()
    expect run_command("build in {output}") == infinite_at(column, row)
    expect read_file("out") == earlier_output and read_file("empty") == ""
    expect file_names() == names
  })

  scenarios.run(jerky_main, autostart: false, files: [("in", raster)], () => {
    expect run_command("estimate in").exit_code == 0
  })
}

test "the largest readings and every NaN are accepted" with scenarios {
  positive = [u16(0x7bff)] + List.filled_by(1023, i => u16(0x7c01 + i))
  cells = positive + positive.map(bits => bits | 0x8000)
  grid = Grid { width: 64, height: 32, cells }
  with_tool(() => {
    write_file("in", grid.raster_file())
    expect run_command("build in out").exit_code == 0
    expect read_file_bytes("out") == grid.pyramid_file()
  })
}

test "a path that ends like a folder's isn't taken for a file's" with scenarios {
  with_tool(() => {
    path = each("out/", "out/.", "new/", ".")
    expect run_command("build sea {path}")
      == refusal(1, "{path}: the path or the operation is invalid")
    expect read_file("out") == earlier_output
  })
}

test "a raster is never overwritten by its pyramid" with scenarios {
  with_tool(() => {
    expect run_command("build sea ./sea")
      == refusal(2, "the pyramid would overwrite its own raster")
    expect read_file_bytes("sea") == sample_grid(5, 3).raster_file()
  })
}

fn not_a_pyramid(output: Str) -> CommandResult {
  refusal(2, "{output} isn't a pyramid, so it won't be replaced")
}

test "a file that isn't a pyramid is never replaced" with scenarios {
  (raster, output, contents) = each(
    ("sea", "b.ndr", sample_grid(3, 2).raster_file()),
    ("sea", "sea.ndp", copy "NDP".bytes),
    ("missing", "docs/notes.txt", copy "Cruise notes, leg 2\n".bytes),
  )
  with_tool(() => {
    write_file(output, contents)
    expect run_command("build {raster} {output}") == not_a_pyramid(output)
    expect read_file_bytes(output) == contents
  })
}

// The file is the first `kept` bytes of a pyramid's header, and then anything.
type Kept = Int where 0 <= it <= 5

test "a file is replaced exactly when it's empty or begins as a pyramid does" (
  kept: Kept,
  rest: List<u8>,
) with scenarios {
  pyramid = sample_grid(5, 3).pyramid_file()
  contents = concat([pyramid[..kept], rest])
  with_tool(() => {
    write_file("mine", contents)
    names = file_names()
    result = run_command("build sea ./mine")
    if contents.is_empty() or contents.starts_with("NDP1") {
      expect result.exit_code == 0 and read_file_bytes("mine") == pyramid
    } else {
      expect result == not_a_pyramid("./mine") and read_file_bytes("mine") == contents
    }

    expect file_names() == names
  })
}

test "a file that's saved under the output's name while a build reads or syncs is kept"
    with scenarios {
  (output, delay) = (each("out", "new"), 1ms * each(0..=6))
  with_tool(() => {
    build = start_command("build land {output}")
    wait(delay)
    main_host().edit_disk(disk => disk.write_file(output, "mine"))
    expect build.wait_for_exit(1s) == 2
    expect build.stderr() == not_a_pyramid(output).stderr
    expect read_file(output) == "mine"
    expect file_names().all(name => not name.starts_with("."))
  })
}

fn make_link(target: Path, at: Path) {
  main_host().edit_disk(disk => {
    with Fs, Disk, FileInfo, FileControl = edit disk {
      file_details.make_symlink(target, at) catch problem { panic("{problem}") }
    }
  })
}

test "a link that takes the pyramid's name while a build reads or syncs is kept" with scenarios {
  delay = 1ms * each(1..=6)
  with_tool(() => {
    build = start_command("build land out")
    wait(delay)
    write_file("moved", earlier_output)
    scenarios.remove_file("out")
    make_link("moved", "out")
    expect build.wait_for_exit(1s) == 2
    expect build.stderr()
      == "pyramid: out became a link during the build, so it won't be replaced\n"
    expect read_file("moved") == earlier_output and file_names() == ["land", "moved", "sea"]
  })
}

test "the output is refused whatever is wrong with the raster" with scenarios {
  raster = each("missing", "empty", "locked", "folder", "sea/below")
  with_tool(() => {
    for name in ["mine", "locked", "folder/file"] { write_file(name, "mine") }
    write_file("empty", "")
    main_host().edit_disk(disk => { disk.denied = ["locked"] })
    expect run_command("build {raster} mine") == not_a_pyramid("mine")
  })
}

test "an empty file and an earlier pyramid are both replaced" with scenarios {
  with_tool(() => {
    write_file("out", each(List<u8>(), copy "NDP1".bytes, sample_grid(20, 35).pyramid_file()))
    expect run_command("build sea out").exit_code == 0
    expect read_file_bytes("out") == sample_grid(5, 3).pyramid_file()
  })
}

test "an output that can't be read is left alone" with scenarios {
  with_tool(() => {
    main_host().edit_disk(disk => { disk.denied = ["out"] })
    expect run_command("build sea out") == refusal(1, "out: access is denied")
    main_host().edit_disk(disk => { disk.denied = [] })
    expect read_file("out") == earlier_output
  })
}

test "a raster that changes while it's read fails the build" with scenarios {
  with_tool(() => {
    land = sample_grid(20, 35).raster_file()
    changed = each(land.reversed(), concat([land, [0]]), copy land[..100])
    build = start_command("build land out")
    wait(2ms)
    main_host().edit_disk(disk => disk.write_file("land", changed))
    expect build.wait_for_exit(1s) == 1
    expect build.stderr() == "pyramid: land: it has changed since it was read\n"
    expect read_file("out") == earlier_output
  })
}

test "Ctrl-C leaves no half-written pyramid behind" with scenarios {
  with_tool(() => {
    names = file_names()
    build = start_command("build land out")
    wait(2ms)
    build.signal(:int)
    expect build.wait_for_exit(1s) == 130
    expect file_names() == names
    expect read_file("out") == earlier_output
  })
}

test "a build that's asked to stop at any moment leaves no file but a whole output" with scenarios {
  (signal, delay) = (each(unix.SignalKind.int, :term, :hup), 1ms * each(0..20))
  with_tool(() => {
    names = file_names()
    build = start_command("build land out")
    wait(delay)
    build.signal(signal)
    exit_code = build.wait_for_exit(1s)
    expect file_names() == names
    expect build.stderr() == ""
    if read_file("out") == earlier_output {
      expect exit_code == Int(signal.exit_code())
    } else {
      expect read_file_bytes("out") == sample_grid(20, 35).pyramid_file()
      expect exit_code == 0 or exit_code == Int(signal.exit_code())
    }
  })
}

// Starts a build of `land`, and suspends it once it has a draft.
fn suspended_build(output: Str) -> scenarios.HostProcess {
  build = start_command("build land {output}")
  wait(1ms)
  build.signal(:stop)
  build
}

test "the hidden file of a build that was killed beside others is removed" with scenarios {
  count = each(2, 3)
  (victim, is_killed_first) = (each(0..count), each(true, false))
  with_tool(() => {
    builds = List.filled_by(count, _ => suspended_build("out"))
    expect file_names().size == 3 + count
    if is_killed_first { builds[victim].signal(:kill) }
    for index in 0..count {
      if index == victim { continue }
      builds[index].signal(:cont)
      expect builds[index].wait_for_exit(1s) == 0
    }

    if not is_killed_first { builds[victim].signal(:kill) }
    expect run_command("build land out").exit_code == 0
    expect file_names() == ["land", "out", "sea"]
  })
}

fn hidden_names() -> List<Text> { file_names().filter(name => name.ends_with("~")) }

type Step = start(extra: u8) | kill(which: u8) | finish(which: u8)
type Steps = List<Step> where it.size <= 12

test "after any build succeeds, the hidden files are just those of the builds that still run" (
  steps: Steps,
) with scenarios {
  with_tool(() => {
    var running = List<scenarios.HostProcess>()
    for step in [Step.start(3)] + steps {
      match step {
        :start(extra) => for _ in 0..=extra % 4 { running.push(suspended_build("out")) }
        :kill(which) => if running.size > 0 { running.remove(which % running.size).signal(:kill) }
        :finish(which) => if running.size > 0 {
          build = running.remove(which % running.size)
          build.signal(:cont)
          expect build.wait_for_exit(1s) == 0 and hidden_names().size == running.size
        }
      }
    }

    for build in running { build.signal(:kill) }
    expect run_command("build sea out").exit_code == 0 and hidden_names() == []
  })
}

test "a build can use the space that a killed one had taken" with scenarios {
  with_tool(() => {
    (first, second) = (suspended_build("out"), suspended_build("out"))
    first.signal(:cont)
    expect first.wait_for_exit(1s) == 0
    second.signal(:kill)
    main_host().edit_disk(disk => { disk.free_bytes = 0 })
    expect run_command("build land out").exit_code == 0
  })
}

test "two builds that clear up at once don't take each other's drafts" with scenarios {
  with_tool(() => {
    for build in List.filled_by(3, _ => suspended_build("out")) { build.signal(:kill) }
    check_concurrent("build sea out", "build land out")
  })
}

test "a refused build keeps the earlier pyramid, and a backup beside it" with scenarios {
  bad = Grid { width: 2, height: 2, cells: [twenty, twenty, infinity, twenty] }
  earlier = three_by_three().pyramid_file()
  with_tool(() => {
    write_file("bad.ndr", bad.raster_file())
    for name in ["sea.ndp", ".sea.ndp.backup~"] { write_file("maps/{name}", earlier) }
    expect run_command("build bad.ndr maps/sea.ndp") == infinite_at(0, 1)
    header = "ncols 1\nnrows 1\nxllcorner 0\nyllcorner -4\ncellsize 4\nNODATA_value -99999"
    expect run_command("export maps/.sea.ndp.backup~ --level 2") == printed("{header}\n16")
    expect run_command("export maps/sea.ndp --fit 1 --counts") == printed("{header}\n5")
  })
}

test "hidden files are removed whatever the output is called" with scenarios {
  long = "a".repeat(each(219, 220, 221, 222, 223))
  output = each<Text>("Sea.NDP", ".sea", "Île", "maps/sea", long, "{long}😀😀")
  with_tool(() => {
    write_file("maps/notes", "mine")
    for build in List.filled_by(4, _ => suspended_build(output)) { build.signal(:kill) }
    expect hidden_names().size == 4
    expect run_command("build sea {output}").exit_code == 0 and hidden_names() == []
  })
}

// The first hidden file's name has no number, and the others end in "-2.saving~" and so on. This
// gives the first a "-1" and the others a leading zero, which no build ever does.
fn misnumbered(name: Str) -> Text {
  if name.contains("-") { name.replace("-", "-0") } else { name.replace(".saving~", "-1.saving~") }
}

test "a file of mine stays, however like a hidden file's its name is" with scenarios {
  pyramid = sample_grid(5, 3).pyramid_file()
  with_tool(() => {
    builds = List.filled_by(4, _ => suspended_build("out"))
    taken = hidden_names()
    for build in builds { build.signal(:kill) }
    for name in taken { scenarios.remove_file(name) }

    name = each(taken)
    (mine, contents) = each<(Text, List<u8>)>(
      (".out.backup~", pyramid),
      ("{name}.bak", pyramid),
      (misnumbered(name), pyramid),
      (name, copy "notes".bytes),
      (name, sample_grid(5, 3).raster_file()),
    )
    write_file(mine, contents)
    expect run_command("build sea out").exit_code == 0
    expect read_file_bytes(mine) == contents

    // It may also come during a build, unless that build's own draft has the name.
    scenarios.remove_file(mine)
    build = suspended_build("out")
    if read_file_bytes(mine) is not none { return build.signal(:kill) }
    write_file(mine, contents)
    build.signal(:cont)
    expect build.wait_for_exit(1s) == 0 and read_file_bytes(mine) == contents
  })
}

test "a disk that's one byte too full is refused, and one that has just enough isn't"
    with scenarios {
  with_tool(() => {
    pyramid = sample_grid(20, 35).pyramid_file()
    main_host().edit_disk(disk => { disk.free_bytes = pyramid.size - 1 })
    expect run_command("build land out") == refusal(1, "out: the disk is full")
    expect read_file("out") == earlier_output

    main_host().edit_disk(disk => { disk.free_bytes = pyramid.size })
    expect run_command("build land out").exit_code == 0
    expect read_file_bytes("out") == pyramid
  })
}

test "whatever fails, the output is the old one or the new one" with scenarios {
  set_time_limit(120s)
  with_tool(() => check_all_or_nothing("build land out"))
}

test "two builds to one file act as if one ran after the other" with scenarios {
  with_tool(() => check_concurrent("build sea out", "build land out"))
}

test "a malformed option is refused before the file is looked at" with scenarios {
  (options, message) = each(
    ("--window 0 0 1 1", "exactly one of --level and --fit is needed"),
    ("--level 1 --fit 1", "exactly one of --level and --fit is needed"),
    ("--level 1.0", "--level has to be an integer"),
    ("--fit 0 --fit 1", "--fit was given twice"),
    ("--fit 0", "--fit: has to be at least 1"),
    ("--fit 1 --window 0 0 0 1", "--window: can't be empty"),
    ("--fit 1 --window 0 0 1 -1", "--window: can't be empty"),
    ("--fit 1 --window 0 0 1", "--window needs a value"),
    ("--fit 1 --place 0 0 0.0", "--place: takes decimals"),
    ("--fit 1 --place 0 0 -1", "--place: takes decimals"),
    ("--fit 1 --place 1e3 0 1", "--place: takes decimals"),
    ("--fit 1 --place 0 .5 1", "--place: takes decimals"),
    ("--fit 1 --min-cover 101", "--min-cover"),
    ("--fit 1 --min-cover -1", "--min-cover"),
    ("--fit 1 --min-cover 0.5", "--min-cover"),
    ("--fit 1 --nodata", "--nodata needs a value"),
    ("--fit 1 --nodata -+5", "--nodata needs a value"),
    ("--fit 1 --nodata=-+5", "--nodata must be"),
    ("--fit 1 --nodata=", "--nodata must be"),
    ("--fit 1 --nodata=--5", "--nodata must be"),
    ("--fit 1 --nodata 5 --nodata 5", "--nodata was given twice"),
  )
  with_tool(() => {
    result = run_command("export missing {options}")
    expect result.exit_code == 2 and result.stdout == ""
    expect result.stderr.contains(message)
  })
}

fn given_twice(option: Str) -> CommandResult { refusal(2, "{option} was given twice (see --help)") }

test "--counts is refused if it's given twice, but a file may have that name" with scenarios {
  with_tool(() => {
    for name in ["sea.ndp", "--counts"] { write_file(name, three_by_three().pyramid_file()) }
    write_file("notes.txt", "not a pyramid\n")
    arguments = each(
      "sea.ndp --level 1 --counts --counts",
      "--counts sea.ndp --fit 1 --nodata 0 --counts",
      "notes.txt --counts --level 1 --counts",
    )
    expect run_command("export {arguments}") == given_twice("--counts")
    expect run_command("export --counts --level 1 -- --counts") == printed(
      "ncols 2\nnrows 2\nxllcorner 0\nyllcorner -4\ncellsize 2\nNODATA_value -99999\n4 1\n0 0"
    )
  })
}

test "every option that a command's help lists is refused if it's given twice" with scenarios {
  (command, operands) = each(("build", "a b"), ("estimate", "a"), ("export", "a"))
  with_tool(() => {
    for line in run_command("{command} --help").stdout.lines() {
      if not line.starts_with("  --") { continue }

      // A line has the option and a word for each of its values, and then a wide space.
      words = line.trim().cut_text("  ").0.words().list()
      once = "{words[0]}{" 1".repeat(words.size - 1)}"
      expect run_command("{command} {once} {operands} {once}") == given_twice(words[0])
    }
  })
}

test "a malformed nodata value is refused before the file is looked at" with scenarios {
  value = each("-9999.0", "+5", "1e3", "nan", "-", "0x10", "1_0", "1000000000", "-0000000001", "٣")
  with_tool(() => {
    write_file("notes.txt", "not a pyramid\n")
    result = run_command("export notes.txt --level 1 --nodata {value}")
    expect result.exit_code == 2 and result.stdout == ""
    expect result.stderr.contains("--nodata must be an optional minus and 1 to 9 digits")
  })
}

test "the export's help describes the nodata value" with scenarios {
  with_tool(() => {
    expect run_command("export --help").stdout.contains("--nodata VALUE")
  })
}
