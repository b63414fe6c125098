// What's left of a build that's stopped or killed, and which files a later build clears away.
import unix
import server/scenarios {
  check_concurrent, main_host, read_file, read_file_bytes, run_command, start_command, wait,
  write_file,
}
import /src/model { Grid }
import /src/samples { earlier_output, infinity, sample_grid, three_by_three, twenty }
import ./machine { file_names, infinite_at, printed, with_tool }

// Starts a build of `land`, and suspends it once it has a draft.
fn suspended_build(output: Str) -> scenarios.HostProcess {
  build = start_command("build land {output}")
  wait(1ms)
  build.signal(:stop)
  build
}

fn hidden_names() -> List<Text> { file_names().filter(name => name.ends_with("~")) }

test "Ctrl-C leaves no half-written pyramid behind" with scenarios {
  with_tool(() => {
    names = file_names()
    build = start_command("build land out")
    wait(2ms)
    build.signal(:int)
    expect build.wait_for_exit(1s) == 130
    expect file_names() == names
    expect read_file("out") == earlier_output
  })
}

test "a build that's asked to stop at any moment leaves no file but a whole output" with scenarios {
  (signal, delay) = (each(unix.SignalKind.int, :term, :hup), 1ms * each(0..20))
  with_tool(() => {
    names = file_names()
    build = start_command("build land out")
    wait(delay)
    build.signal(signal)
    exit_code = build.wait_for_exit(1s)
    expect file_names() == names
    expect build.stderr() == ""
    if read_file("out") == earlier_output {
      expect exit_code == Int(signal.exit_code())
    } else {
      expect read_file_bytes("out") == sample_grid(20, 35).pyramid_file()
      expect exit_code == 0 or exit_code == Int(signal.exit_code())
    }
  })
}

test "the hidden file of a build that was killed beside others is removed" with scenarios {
  count = each(2, 3)
  (victim, is_killed_first) = (each(0..count), each(true, false))
  with_tool(() => {
    builds = List.filled_by(count, _ => suspended_build("out"))
    expect file_names().size == 3 + count
    if is_killed_first { builds[victim].signal(:kill) }
    for index in 0..count {
      if index == victim { continue }
      builds[index].signal(:cont)
      expect builds[index].wait_for_exit(1s) == 0
    }

    if not is_killed_first { builds[victim].signal(:kill) }
    expect run_command("build land out").exit_code == 0
    expect file_names() == ["land", "out", "sea"]
  })
}

type Step = start(extra: u8) | kill(which: u8) | finish(which: u8)
type Steps = List<Step> where it.size <= 12

test "after any build succeeds, the hidden files are just those of the builds that still run" (
  steps: Steps,
) with scenarios {
  with_tool(() => {
    var running = List<scenarios.HostProcess>()
    for step in [Step.start(3)] + steps {
      match step {
        :start(extra) => for _ in 0..=extra % 4 { running.push(suspended_build("out")) }
        :kill(which) => if running.size > 0 { running.remove(which % running.size).signal(:kill) }
        :finish(which) => if running.size > 0 {
          build = running.remove(which % running.size)
          build.signal(:cont)
          expect build.wait_for_exit(1s) == 0 and hidden_names().size == running.size
        }
      }
    }

    for build in running { build.signal(:kill) }
    expect run_command("build sea out").exit_code == 0 and hidden_names() == []
  })
}

test "a build can use the space that a killed one had taken" with scenarios {
  with_tool(() => {
    (first, second) = (suspended_build("out"), suspended_build("out"))
    first.signal(:cont)
    expect first.wait_for_exit(1s) == 0
    second.signal(:kill)
    main_host().edit_disk(disk => { disk.free_bytes = 0 })
    expect run_command("build land out").exit_code == 0
  })
}

test "two builds that clear up at once don't take each other's drafts" with scenarios {
  with_tool(() => {
    for build in List.filled_by(3, _ => suspended_build("out")) { build.signal(:kill) }
    check_concurrent("build sea out", "build land out")
  })
}

test "a refused build keeps the earlier pyramid, and a backup beside it" with scenarios {
  bad = Grid { width: 2, height: 2, cells: [twenty, twenty, infinity, twenty] }
  earlier = three_by_three().pyramid_file()
  with_tool(() => {
    write_file("bad.ndr", bad.raster_file())
    for name in ["sea.ndp", ".sea.ndp.backup~"] { write_file("maps/{name}", earlier) }
    expect run_command("build bad.ndr maps/sea.ndp") == infinite_at(0, 1)
    header = "ncols 1\nnrows 1\nxllcorner 0\nyllcorner -4\ncellsize 4\nNODATA_value -99999"
    expect run_command("export maps/.sea.ndp.backup~ --level 2") == printed("{header}\n16")
    expect run_command("export maps/sea.ndp --fit 1 --counts") == printed("{header}\n5")
  })
}

test "hidden files are removed whatever the output is called" with scenarios {
  long = "a".repeat(each(219, 220, 221, 222, 223))
  output = each<Text>("Sea.NDP", ".sea", "Île", "maps/sea", long, "{long}😀😀")
  with_tool(() => {
    write_file("maps/notes", "mine")
    for build in List.filled_by(4, _ => suspended_build(output)) { build.signal(:kill) }
    expect hidden_names().size == 4
    expect run_command("build sea {output}").exit_code == 0 and hidden_names() == []
  })
}

// The first hidden file's name has no number, and the others end in "-2.saving~" and so on. This
// gives the first a "-1" and the others a leading zero, which no build ever does.
fn misnumbered(name: Str) -> Text {
  if name.contains("-") { name.replace("-", "-0") } else { name.replace(".saving~", "-1.saving~") }
}

test "a file of mine stays, however like a hidden file's its name is" with scenarios {
  pyramid = sample_grid(5, 3).pyramid_file()
  with_tool(() => {
    builds = List.filled_by(4, _ => suspended_build("out"))
    taken = hidden_names()
    for build in builds { build.signal(:kill) }
    for name in taken { scenarios.remove_file(name) }

    name = each(taken)
    (mine, contents) = each<(Text, List<u8>)>(
      (".out.backup~", pyramid),
      ("{name}.bak", pyramid),
      (misnumbered(name), pyramid),
      (name, copy "notes".bytes),
      (name, sample_grid(5, 3).raster_file()),
    )
    write_file(mine, contents)
    expect run_command("build sea out").exit_code == 0
    expect read_file_bytes(mine) == contents

    // It may also come during a build, unless that build's own draft has the name.
    scenarios.remove_file(mine)
    build = suspended_build("out")
    if read_file_bytes(mine) is not none { return build.signal(:kill) }
    write_file(mine, contents)
    build.signal(:cont)
    expect build.wait_for_exit(1s) == 0 and read_file_bytes(mine) == contents
  })
}
