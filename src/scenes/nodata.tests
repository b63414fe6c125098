// Exports that choose their own nodata value.
import server/scenarios { run_command, write_file }
import /src/model { Grid }
import /src/samples { minus_32768, minus_ten, nan, ten, three_by_three }
import ./machine { clash_at, damaged_at, expect_export, printed, with_tool }

test "a chosen nodata value marks the holes" with scenarios {
  expect_export("sea.ndp --level 1 --nodata -9999", printed("""
    ncols 6
    nrows 4
    xllcorner 0
    yllcorner -8
    cellsize 2
    NODATA_value -9999
    16.328125 17.015625 17.703125 17.59375 -9999 17.703125
    16.453125 17.0625 17.046875 16.703125 17.90625 -9999
    -9999 14.8984375 17.125 17.21875 17.296875 17.796875
    14.296875 -9999 16.34375 16.5 17.15625 17.203125
    """))
}

test "a chosen nodata value goes with a fit, a window, a place and a cover" with scenarios {
  expect_export(
    "sea.ndp --fit 3 --window 0 2 6 5 --place -4.5 48.25 0.125 --min-cover 50 --nodata -32768",
    printed("""
      ncols 3
      nrows 3
      xllcorner -4.5
      yllcorner 47.25
      cellsize 0.25
      NODATA_value -32768
      16.453125 17.0625 17.046875
      -32768 -32768 17.125
      14.296875 -32768 16.34375
      """),
  )
}

test "a nodata value has no minus on zero" with scenarios {
  expect_export("sea.ndp --level 2 --min-cover 50 --nodata -0", printed("""
    ncols 3
    nrows 2
    xllcorner 0
    yllcorner -8
    cellsize 4
    NODATA_value 0
    16.6875 17.171875 0
    0 16.953125 17.40625
    """))
}

test "a nodata value has no needless zero, and is in the header even if no cell has it"
    with scenarios {
  expect_export("sea.ndp --level 1 --window 6 0 5 4 --nodata -09999 --counts", printed("""
    ncols 3
    nrows 2
    xllcorner 6
    yllcorner -4
    cellsize 2
    NODATA_value -9999
    2 0 2
    2 3 0
    """))
}

test "a chosen nodata value hides thin counts" with scenarios {
  expect_export("sea.ndp --level 1 --min-cover 50 --nodata 999999999 --counts", printed("""
    ncols 6
    nrows 4
    xllcorner 0
    yllcorner -8
    cellsize 2
    NODATA_value 999999999
    4 4 999999999 2 999999999 2
    4 3 4 2 3 999999999
    999999999 999999999 4 4 999999999 2
    1 999999999 2 1 2 1
    """))
}

test "a damaged cell is refused whatever the nodata value" with scenarios {
  // The first cell's count is 4.
  options = each("--nodata -9999", "--nodata 4 --counts")
  expect_export("old.ndp --level 1 {options}", damaged_at(5, 1, 1))
}

test "a shore at sea level is never left blank" with scenarios {
  // Level 1 has a hole, a 10, the mean of 10 and -10, and a thin -32768.
  shore = Grid {
    width: 8,
    height: 1,
    cells: [nan, nan, ten, ten, ten, minus_ten, minus_32768, nan],
  }

  with_tool(() => {
    write_file("out", shore.pyramid_file())
    export = "export out --level 1"
    expect run_command("{export} --nodata 0") == clash_at(2, 0, 1, 0)
    expect run_command("{export} --nodata -32768") == clash_at(3, 0, 1, -32768)
    expect run_command("{export} --nodata 2 --counts") == clash_at(1, 0, 1, 2)
    expect run_command("{export} --nodata 0 --window 0 0 4 1").stdout.ends_with("\n0 10\n")
    expect run_command("{export} --nodata 0 --counts").stdout.ends_with("\n0 2 2 1\n")
    expect run_command("{export} --nodata -32768 --min-cover 51").stdout
      .ends_with("\n-32768 10 0 -32768\n")
  })
}

test "a reading may equal the nodata value only if it's hidden, and a hole's count always may"
    with scenarios {
  header = "ncols 2\nnrows 2\nxllcorner 0\nyllcorner -4\ncellsize 2\nNODATA_value"
  (options, expected) = each(
    ("--nodata 40", clash_at(1, 0, 1, 40)),
    ("--nodata 40 --min-cover 51", printed("{header} 40\n10 40\n40 40")),
    ("--counts --nodata 0", printed("{header} 0\n4 1\n0 0")),
  )
  with_tool(() => {
    write_file("sea.ndp", three_by_three().pyramid_file())
    expect run_command("export sea.ndp --level 1 {options}") == expected
  })
}
