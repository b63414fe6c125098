// What an export prints, and which pyramids, levels and windows it refuses.
import server/scenarios { CommandResult, main_host, run_command, start_command, wait, write_file }
import /src/model { Sample }
import /src/samples { sample_grid, three_by_three }
import ./machine { clash_at, damaged_at, expect_export, printed, refusal, sea_pyramid, with_tool }

test "a level is exported whole" with scenarios {
  expect_export("sea.ndp --level 1", printed("""
    ncols 6
    nrows 4
    xllcorner 0
    yllcorner -8
    cellsize 2
    NODATA_value -99999
    16.328125 17.015625 17.703125 17.59375 -99999 17.703125
    16.453125 17.0625 17.046875 16.703125 17.90625 -99999
    -99999 14.8984375 17.125 17.21875 17.296875 17.796875
    14.296875 -99999 16.34375 16.5 17.15625 17.203125
    """))
}

test "an export of a build's pyramid matches the model's" (
  sample: Sample,
  drawn: model.DrawnRequest,
) with scenarios {
  grid = sample.grid()
  if grid.first_infinity() is not none or grid.cells.size == 1 { return }
  request = drawn.on(grid)
  with_tool(() => {
    write_file("in", grid.raster_file())
    expect run_command("build in out").exit_code == 0
    expected = (CommandResult { stdout: grid.exported(request) }) catch cell {
      clash_at(cell.column, cell.row, cell.level, cell.nodata)
    }

    expect run_command("export out {request.arguments()}") == expected
  })
}

test "a window is fitted, and placed on the map" with scenarios {
  expect_export(
    "sea.ndp --fit 2 --window 3 1 4 4 --place -180 90.0 0.004166666666666667",
    printed("""
      ncols 2
      nrows 2
      xllcorner -180
      yllcorner 89.966666666666666664
      cellsize 0.016666666666666668
      NODATA_value -99999
      16.6875 17.171875
      14.59375 16.953125
      """),
  )
}

test "thin cells are hidden among counts" with scenarios {
  expect_export("sea.ndp --level 2 --window 0 0 11 7 --min-cover 50 --counts", printed("""
    ncols 3
    nrows 2
    xllcorner 0
    yllcorner -8
    cellsize 4
    NODATA_value -99999
    15 9 -99999
    -99999 11 6
    """))
}

test "a fitted cell that overhangs the raster has fewer cells to cover" with scenarios {
  expect_export(
    "sea.ndp --fit 1 --window 7 6 2 1 --place 500000.5 480 30 --min-cover 59",
    printed("""
      ncols 1
      nrows 1
      xllcorner 500000.5
      yllcorner 0
      cellsize 480
      NODATA_value -99999
      16.953125
      """),
  )
}

test "a file that can't be read, or isn't a pyramid, is refused before its level" with scenarios {
  (file, message) = each(
    ("missing", "missing: no such file or folder"),
    ("sea", "bad pyramid: it doesn't begin with a pyramid's 12-byte NDP1 header"),
    (
      "cut.ndp",
      "bad pyramid: a raster of 11 x 7 has a pyramid of 166 bytes, but this file has 165",
    ),
  )
  expect_export("{file} --level {each(1, 9)}", refusal(1, message))
}

test "a pyramid that's cut short is refused, even if the window's cells are whole" with scenarios {
  expect_export(
    "cut.ndp --level 1 --window 0 0 2 2",
    refusal(1, "bad pyramid: a raster of 11 x 7 has a pyramid of 166 bytes, but this file has 165"),
  )
}

test "a wrong header is refused, even if it's another level's" with scenarios {
  var contents = three_by_three().pyramid_file()
  contents[44] = 8  // This is the size of level 2's counts.
  with_tool(() => {
    write_file("old.ndp", contents)
    expect run_command("export old.ndp --level 1")
      == refusal(1, "bad pyramid: the header of level 2 doesn't match its raster")
  })
}

test "a level that the pyramid lacks is refused" with scenarios {
  level = each(0, 5, -1, Int.max_value(), Int.min_value())
  expect_export("old.ndp --level {level}", refusal(2, "there's no level {level} in this pyramid"))
}

test "a single cell has no level to export, whatever the window" with scenarios {
  options = each("--level 1", "--fit 1", "--fit 3", "--fit 1 --window 5 5 1 1")
  with_tool(() => {
    write_file("one", sample_grid(1, 1).pyramid_file())
    expect run_command("export one {options}") == refusal(2, "there's no level 1 in this pyramid")
  })
}

test "a window that isn't wholly inside the raster is refused, before any damage" with scenarios {
  most = Int.max_value()
  window = each(
    "8 4 3 4",
    "0 0 12 7",
    "11 0 1 1",
    "0 7 1 1",
    "-1 0 2 2",
    "0 -1 2 2",
    "{most} {most} {most} {most}",
    "1 1 {most} 1",
  )
  expect_export(
    "{each("sea.ndp --level 1", "old.ndp --fit 9")} --window {window}",
    refusal(2, "the window isn't inside the 11 x 7 raster"),
  )
}

test "the first damaged cell is named, and other levels are still exported" with scenarios {
  if each(true, false) {
    return expect_export("old.ndp --level 1", damaged_at(5, 1, 1))
  }

  expect_export("old.ndp --level 4", printed("""
    ncols 1
    nrows 1
    xllcorner 0
    yllcorner -16
    cellsize 16
    NODATA_value -99999
    16.953125
    """))
}

test "damage outside the window is ignored, and is named in the level's own columns and rows"
    with scenarios {
  (window, expected) = each(
    ("10 3 1 1", damaged_at(5, 1, 1)),
    ("1 2 9 5", damaged_at(0, 2, 1)),
    (
      "9 3 1 2",
      printed("""
        ncols 1
        nrows 2
        xllcorner 8
        yllcorner -6
        cellsize 2
        NODATA_value -99999
        17.90625
        17.296875
        """),
    ),
  )
  expect_export("old.ndp --level 1 --window {window}", expected)
}

test "a damaged cell is refused even if it would be hidden" with scenarios {
  expect_export("old.ndp --level 1 --min-cover 100", damaged_at(5, 1, 1))
}

test "counts are exported from between damaged cells" with scenarios {
  expect_export("old.ndp --level 1 --window 2 2 8 5 --place -0.5 2 0.25 --counts", printed("""
    ncols 4
    nrows 3
    xllcorner 0
    yllcorner 0
    cellsize 0.5
    NODATA_value -99999
    3 4 2 3
    1 4 4 1
    0 2 1 2
    """))
}

fn land_export() -> Text {
  sample_grid(20, 35).exported(model.Request {
    choice: :level(1),
    window: (0, 0, 20, 35),
    place: [0, 0, 10.pow(18)],
    min_cover: 0,
    has_counts: false,
  })
}

test "an export is of the old pyramid or the new one, while a build replaces it" with scenarios {
  with_tool(() => {
    write_file("out", sea_pyramid())
    earlier = run_command("export out --level 1").stdout
    build = start_command("build land out")
    wait(1ms * each(0..20))
    result = run_command("export out --level 1")
    expect result == CommandResult { stdout: earlier }
      or result == CommandResult { stdout: land_export() }
    expect build.wait_for_exit(1s) == 0
  })
}

test "a pyramid that's written during its export fails it" with scenarios {
  with_tool(() => {
    write_file("out", sea_pyramid())
    changed = each(concat([sea_pyramid()[..165], [1]]), copy sea_pyramid()[..30])
    command = start_command("export out --level 1")
    wait(1ms * each(1, 3))
    main_host().edit_disk(disk => disk.write_file("out", changed))
    expect command.wait_for_exit(1s) == 1
    expect command.stderr() == "pyramid: out: it has changed since it was read\n"
  })
}

test "an export whose output is closed fails" with scenarios {
  with_tool(() => {
    write_file("out", sea_pyramid())
    command = start_command("export out --level 1", has_piped_output: true)
    wait(1ms * each(0, 3))
    command.close_output()
    expect command.wait_for_exit(1s) == 1
    expect command.stderr() == "pyramid: standard output: it's closed\n"
  })
}
