// Which outputs a build replaces, and which it keeps.
import file_details
import server/scenarios {
  CommandResult, check_all_or_nothing, check_concurrent, main_host, read_file, read_file_bytes,
  run_command, start_command, wait, write_file,
}
import /src/samples { earlier_output, sample_grid }
import ./machine { file_names, refusal, with_tool }

fn not_a_pyramid(output: Str) -> CommandResult {
  refusal(2, "{output} isn't a pyramid, so it won't be replaced")
}

test "an empty file and an earlier pyramid are both replaced" with scenarios {
  with_tool(() => {
    write_file("out", each(List<u8>(), copy "NDP1".bytes, sample_grid(20, 35).pyramid_file()))
    expect run_command("build sea out").exit_code == 0
    expect read_file_bytes("out") == sample_grid(5, 3).pyramid_file()
  })
}

test "a file that isn't a pyramid is never replaced" with scenarios {
  (raster, output, contents) = each(
    ("sea", "b.ndr", sample_grid(3, 2).raster_file()),
    ("sea", "sea.ndp", copy "NDP".bytes),
    ("missing", "docs/notes.txt", copy "Cruise notes, leg 2\n".bytes),
  )
  with_tool(() => {
    write_file(output, contents)
    expect run_command("build {raster} {output}") == not_a_pyramid(output)
    expect read_file_bytes(output) == contents
  })
}

// The file is the first `kept` bytes of a pyramid's header, and then anything.
type Kept = Int where 0 <= it <= 5

test "a file is replaced exactly when it's empty or begins as a pyramid does" (
  kept: Kept,
  rest: List<u8>,
) with scenarios {
  pyramid = sample_grid(5, 3).pyramid_file()
  contents = concat([pyramid[..kept], rest])
  with_tool(() => {
    write_file("mine", contents)
    names = file_names()
    result = run_command("build sea ./mine")
    if contents.is_empty() or contents.starts_with("NDP1") {
      expect result.exit_code == 0 and read_file_bytes("mine") == pyramid
    } else {
      expect result == not_a_pyramid("./mine") and read_file_bytes("mine") == contents
    }

    expect file_names() == names
  })
}

test "the output is refused whatever is wrong with the raster" with scenarios {
  raster = each("missing", "empty", "locked", "folder", "sea/below")
  with_tool(() => {
    for name in ["mine", "locked", "folder/file"] { write_file(name, "mine") }
    write_file("empty", "")
    main_host().edit_disk(disk => { disk.denied = ["locked"] })
    expect run_command("build {raster} mine") == not_a_pyramid("mine")
  })
}

test "an output that can't be read is left alone" with scenarios {
  with_tool(() => {
    main_host().edit_disk(disk => { disk.denied = ["out"] })
    expect run_command("build sea out") == refusal(1, "out: access is denied")
    main_host().edit_disk(disk => { disk.denied = [] })
    expect read_file("out") == earlier_output
  })
}

test "a folder is never replaced" with scenarios {
  with_tool(() => {
    write_file("maps/notes.txt", "Cruise notes\n")
    expect run_command("build sea maps") == refusal(1, "maps: it's a folder")
    expect read_file("maps/notes.txt") == "Cruise notes\n"
  })
}

test "a path that ends like a folder's isn't taken for a file's" with scenarios {
  with_tool(() => {
    path = each("out/", "out/.", "new/", ".")
    expect run_command("build sea {path}")
      == refusal(1, "{path}: the path or the operation is invalid")
    expect read_file("out") == earlier_output
  })
}

test "a raster is never overwritten by its pyramid" with scenarios {
  with_tool(() => {
    expect run_command("build sea ./sea")
      == refusal(2, "the pyramid would overwrite its own raster")
    expect read_file_bytes("sea") == sample_grid(5, 3).raster_file()
  })
}

test "a file that's saved under the output's name while a build reads or syncs is kept"
    with scenarios {
  (output, delay) = (each("out", "new"), 1ms * each(0..=6))
  with_tool(() => {
    build = start_command("build land {output}")
    wait(delay)
    main_host().edit_disk(disk => disk.write_file(output, "mine"))
    expect build.wait_for_exit(1s) == 2
    expect build.stderr() == not_a_pyramid(output).stderr
    expect read_file(output) == "mine"
    expect file_names().all(name => not name.starts_with("."))
  })
}

fn make_link(target: Path, at: Path) {
  main_host().edit_disk(disk => {
    with Fs, Disk, FileInfo, FileControl = edit disk {
      file_details.make_symlink(target, at) catch problem { panic("{problem}") }
    }
  })
}

test "a link that takes the pyramid's name while a build reads or syncs is kept" with scenarios {
  delay = 1ms * each(1..=6)
  with_tool(() => {
    build = start_command("build land out")
    wait(delay)
    write_file("moved", earlier_output)
    scenarios.remove_file("out")
    make_link("moved", "out")
    expect build.wait_for_exit(1s) == 2
    expect build.stderr()
      == "pyramid: out became a link during the build, so it won't be replaced\n"
    expect read_file("moved") == earlier_output and file_names() == ["land", "moved", "sea"]
  })
}

test "whatever fails, the output is the old one or the new one" with scenarios {
  set_time_limit(120s)
  with_tool(() => check_all_or_nothing("build land out"))
}

test "two builds to one file act as if one ran after the other" with scenarios {
  with_tool(() => check_concurrent("build sea out", "build land out"))
}
