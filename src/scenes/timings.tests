// The times that a build and an estimate report.
import clock
import server/scenarios { CommandResult, run_command, write_file }
import /src/core_clock { CoreClock }
import /src/main
import /src/samples { sample_grid, three_by_three }
import /src/slowing_clock { SlowingClock }
import ./machine { refusal, with_tool }

// On the simulated machine, computing takes no time, a read takes 2 ms, the draft's sync 4 ms and
// putting it in place 12 ms.
const land_table = """
  level      width     height      core time
      1         10         18       0.000 ms
      2          5          9       0.000 ms
      3          3          5       0.000 ms
      4          2          3       0.000 ms
      5          1          2       0.000 ms
      6          1          1       0.000 ms
  """

test "a build reports each level's time" with scenarios {
  with_tool(() => {
    expect run_command("build land out")
      == CommandResult { stdout: "{land_table}\nbuilt in 18.000 ms, with reading and writing\n" }
  })
}

fn slowing_main() -> u8 {
  with CoreClock = SlowingClock() { main.main() }
}

test "each time is printed beside its own level" with scenarios {
  land = sample_grid(20, 35).raster_file()
  scenarios.run(slowing_main, autostart: false, files: [("land", land)], () => {
    expect run_command("build land out").stdout.lines() == [
      "level      width     height      core time",
      "    1         10         18       1.000 ms",
      "    2          5          9       3.000 ms",
      "    3          3          5       5.000 ms",
      "    4          2          3       7.000 ms",
      "    5          1          2       9.000 ms",
      "    6          1          1      11.000 ms",
      "built in 18.000 ms, with reading and writing",
    ]
  })
}

fn held_up_main() -> u8 {
  with Clock, FineClock = clock.FakeClock { step: 1000 } { main.main() }
}

test "however much time passes on the clock, none is core time unless a core spends it"
    with scenarios {
  (command, land) = (each("build land out", "estimate land"), sample_grid(20, 35).raster_file())
  scenarios.run(held_up_main, autostart: false, files: [("land", land)], () => {
    expect run_command(command).stdout.starts_with(land_table)
  })
}

test "an estimate has the same levels as a build" with scenarios {
  with_tool(() => {
    expect run_command("estimate land") == CommandResult {
      stdout: "{land_table}\nabout 0.000 ms on one core, without reading and writing\n",
    }

    expect run_command("estimate out")
      == refusal(1, "bad raster: it doesn't begin with a raster's 12-byte NDR1 header")
  })
}

test "an estimate refuses a raster that's cut short" with scenarios {
  with_tool(() => {
    write_file("cut.ndr", three_by_three().raster_file()[..29])
    expect run_command("estimate cut.ndr")
      == refusal(1, "bad raster: a raster of 3 x 3 has 30 bytes, but this file has 29")
  })
}
