import ./flaws { Clash }
import ./ground { Ground }
import ./layout { BadPyramid }
import ./no_data { NoData }
import ./samples { infinity, minus_32768, minus_infinity, nan, ten }
import ./shape { Shape }
import ./style { Style }
import ./window { Window }

fn ground_at(west: i128, north: i128, side: i128) -> Ground {
  Ground {
    west: MapNumber { units: west },
    north: MapNumber { units: north },
    side: MapNumber { units: side },
  }
}

// The text of the last cell of level 4 of a 19 x 21 raster, which has 3 x 5 cells beneath it.
fn corner_text(mean: u16, count: u64, style: Style = Style {}) -> Text {
  raster = Shape { width: 19, height: 21 }
  level = layout.places(raster)[3]
  selection = Selection {
    raster,
    level,
    cells: Window.whole(level.shape),
    ground: ground_at(0, 0, 1),
    style,
  }

  (means, counts) = (mean.le_bytes(), count.le_bytes())
  var text = ""
  add_row(edit text, selection, 1, 1, Row { kind: :wide, means, counts })
  text
}

test "each kind of damage is refused, hidden or not" {
  (mean, count) = each<(u16, u64)>(
    (infinity, 1),
    (minus_infinity, 1),
    (infinity, 0),
    (nan, 1),
    (nan, 1 << 63),
    (ten, 0),
    (0, 0),
    (ten, 16),
    (ten, (1 << 32) + 1),
    (ten, (1 << 63) + 1),
  )
  style = Style { has_counts: each(false, true), min_cover: each(0, 100) }
  expect corner_text(mean, count, style) fails BadPyramid.damaged_cell(4, 1, 1)
}

expect corner_text(ten, 1) == "10\n"
expect corner_text(ten, 15) == "10\n"

test "any NaN is a hole" {
  expect corner_text(each<u16>(nan, 0x7c01, 0xfe00, 0xffff), 0) == "-99999\n"
}

test "a cell is hidden only below its share of the cells that are really beneath it" {
  expect corner_text(ten, 3, Style { min_cover: 20 }) == "10\n"
  expect corner_text(ten, 3, Style { min_cover: 21 }) == "-99999\n"
  expect corner_text(ten, 15, Style { min_cover: 100 }) == "10\n"
  expect corner_text(ten, 14, Style { has_counts: true, min_cover: 100 }) == "-99999\n"
}

test "a hole's count is 0, unless it's hidden" {
  expect corner_text(nan, 0, Style { has_counts: true }) == "0\n"
  expect corner_text(nan, 0, Style { has_counts: true, min_cover: 1 }) == "-99999\n"
}

test "a hole and a hidden cell are printed as the chosen nodata value" {
  expect corner_text(nan, 0, Style { marker: NoData(-9999) }) == "-9999\n"
  expect corner_text(ten, 3, Style { min_cover: 21, marker: NoData(10) }) == "10\n"
  expect corner_text(ten, 3, Style { has_counts: true, min_cover: 21, marker: NoData(3) }) == "3\n"
  expect corner_text(nan, 0, Style { has_counts: true, marker: NoData(each<i32>(0, 7)) }) == "0\n"
}

test "a reading is never printed as the nodata value" {
  (mean, value) = each<(u16, i32)>(
    (ten, 10),
    (0, 0),
    (0x8000, 0),
    (minus_32768, -32768),
    (0x7bff, 65504),
    (0xfbff, -65504),
  )
  expect corner_text(mean, 3, Style { min_cover: each(0, 20), marker: NoData(value) }) fails Clash {
    level: 4,
    column: 1,
    row: 1,
    ..,
  }

  expect corner_text(mean, 3, Style { has_counts: true, marker: NoData(value) }) == "3\n"
}

test "a count of readings is never printed as the nodata value" {
  expect corner_text(ten, 3, Style { has_counts: true, marker: NoData(3) }) fails Clash {
    level: 4,
    column: 1,
    row: 1,
    value: 3,
  }

  expect corner_text(ten, 3, Style { marker: NoData(3) }) == "10\n"
}

test "a reading that's only near the nodata value is printed" {
  expect corner_text(0xf0e2, 1, Style { marker: NoData(-9999) }) == "-10000\n"
  expect corner_text(0x0001, 1, Style { marker: NoData(0) }) == "0.000000059604644775390625\n"
  expect corner_text(ten, 1, Style { marker: NoData(-10) }) == "10\n"
}

test "the largest cell on the largest scale is still placed exactly" {
  (raster, most) = (Shape { width: 1, height: 0xffff_ffff }, i128(10.pow(18)) * 10.pow(9) - 1)
  level = layout.places(raster)[31]
  ground = ground_at(most, -most, most)
  selection = Selection { raster, level, cells: Window.whole(level.shape), ground, style: Style {} }
  expect header(selection).lines()[2..5] == [
    "xllcorner 999999999.999999999999999999",
    "yllcorner -4294967296999999999.999999995705032703",
    "cellsize 4294967295999999999.999999995705032704",
  ]
}
