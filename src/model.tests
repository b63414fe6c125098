// A slow pyramid, written from the spec in exact integers, and rasters to try it on. It calls none
// of the program's code. A cell is the bits of a half float.
import random

pub data Grid { width: Int, height: Int, cells: List<u16> }
pub data ModelLevel { grid: Grid, coverage: List<Int> }

const nan: u16 = 0x7e00
const infinity: u16 = 0x7c00
const sign: u16 = 0x8000

fn is_nan(bits: u16) -> Bool { bits & ~sign > infinity }

// A finite half float is a whole number of these units, which are 2^-24.
fn units(bits: u16) -> Int {
  (exponent, fraction) = (Int((bits >> 10) & 31), Int(bits & 1023))
  size = if exponent == 0 { fraction } else { (1024 + fraction) << (exponent - 1) }
  if bits & sign == 0 { size } else { -size }
}

// Returns the half float that's nearest to total / weight units, or the even one in a tie.
fn nearest(total: Int, weight: Int) -> u16 {
  if total < 0 { return sign | nearest(-total, weight) }
  var below: u16 = 0
  for bit in reverse 0..15 {
    larger = below | (u16(1) << bit)
    if units(larger) * weight <= total { below = larger }
  }

  (down, up) = (total - units(below) * weight, units(below + 1) * weight - total)
  if down < up or (down == up and below % 2 == 0) { below } else { below + 1 }
}

// Takes the present children, each with its weight.
fn weighted_mean(children: [(u16, Int)]) -> u16 {
  if children.is_empty() { return nan }
  values = children.map(child => child.0)
  if values.has(infinity) {
    return if values.has(sign | infinity) { 0 } else { infinity }
  }

  if values.has(sign | infinity) { return sign | infinity }
  if values == [sign, sign, sign, sign] { return sign }  // Only four -0s add up to -0.
  nearest(children.sum(child => units(child.0) * child.1), children.sum(child => child.1))
}

// Returns the indexes of the cells in square (x, y), when the grid is cut into squares of this
// side.
fn Grid.square(self, x: Int, y: Int, side: Int) -> List<Int> {
  var indexes = List<Int>()
  for row in y * side..min((y + 1) * side, @height) {
    for column in x * side..min((x + 1) * side, @width) { indexes.push(row * @width + column) }
  }

  indexes
}

// Returns the column and the row of the cell for which a build refuses this raster.
pub fn Grid.first_infinity(self) -> (Int, Int)? {
  for row in 0..@height {
    for column in 0..@width {
      if [infinity, sign | infinity].has(@cells[row * @width + column]) { return (column, row) }
    }
  }

  none
}

// Returns every level above the original, finest first.
pub fn pyramid(original: Grid) -> List<ModelLevel> {
  var levels = List<ModelLevel>(), side = 1
  var grid = original, weights = List.filled(original.cells.size, 1)
  while grid.cells.size > 1 {
    side *= 2
    (width, height) = (grid.width.ceil_div(2), grid.height.ceil_div(2))
    var cells = List<u16>(), coverage = List<Int>()
    for y in 0..height {
      for x in 0..width {
        present = grid.square(x, y, 2).filter(i => not is_nan(grid.cells[i]))
        cells.push(weighted_mean(present.map(i => (grid.cells[i], weights[i]))))
        coverage.push(original.square(x, y, side).count(i => not is_nan(original.cells[i])))
      }
    }

    grid = Grid { width, height, cells }
    weights = coverage
    levels.push(ModelLevel { grid, coverage })
  }

  levels
}

pub fn Grid.bytes(self) -> List<u8> {
  var bytes = List<u8>()
  for bits in @cells { bytes.put_le16(bits) }
  bytes
}

// Up to this side, 64-bit floats are precise enough to round every mean as exact integers do.
pub type SmallSide = Int where 1 <= it <= 60
pub type Percent = Int where 0 <= it <= 100
pub type Readings = temperatures | any_finite | finite_extremes | extremes

pub data Sample {
  width: SmallSide,
  height: SmallSide,
  holes: Percent,
  readings: Readings,
  seed: u32,
}

const extremes: [u16; 8] = [0, 1, 0x03ff, 0x0400, 0x3c00, 0x7bfe, 0x7bff, 0x7c00]

pub fn Sample.grid(self) -> Grid {
  var rng = random.new(@seed), cells = List<u16>()
  for _ in 0..@width * @height {
    any_sign = if rng.below(2) == 0 { u16(0) } else { sign }
    reading = match @readings {
      :temperatures => u16(0x4c00 + rng.below(200))
      :any_finite => any_sign | u16(rng.below(0x7c00))
      :finite_extremes => any_sign | extremes[rng.below(extremes.size - 1)]
      :extremes => any_sign | extremes[rng.below(extremes.size)]
    }

    cells.push(
      if rng.below(100) < @holes { any_sign | u16(0x7c01 + rng.below(1023)) } else { reading }
    )
  }

  Grid { width: @width, height: @height, cells }
}

pub fn Grid.raster_file(self) -> List<u8> {
  concat(["NDR1", u32(@width).le_bytes(), u32(@height).le_bytes(), @bytes()])
}

pub fn Grid.pyramid_file(self) -> List<u8> {
  var file = concat(["NDP1", u32(@width).le_bytes(), u32(@height).le_bytes()])
  for index, level in pyramid(self) {
    (width, count_size) = (level.grid.width, if index < 3 { 1 } else { 8 })
    for field in [width, level.grid.height, count_size] { file.put_le32(u32(field)) }
    for start in 0..level.coverage.size by width {
      for bits in level.grid.cells[start..start + width] { file.put_le16(bits) }
      for count in level.coverage[start..start + width] {
        file.extend(u64(count).le_bytes()[..count_size])
      }
    }
  }

  file
}

// Writes units / 10^places, by moving the point.
pub fn decimal_text(units: i128, places: Int) -> Text {
  var digits = "{units.abs()}".pad_start(places + 1, '0')
  digits.insert(digits.size - places, ".")
  while digits.ends_with("0") { _ = digits.pop() }
  "{if units < 0 { "-" } else { "" }}{digits.trim_suffix(".")}"
}

// 2^-24 is 5^24 / 10^24.
pub fn reading_text(bits: u16) -> Text { decimal_text(i128(units(bits)) * 5.pow(24), 24) }

// The options of an export. The window is a column, a row, a width and a height. The place is
// in units of 10^-18.
pub data Request {
  choice: Choice,
  window: (Int, Int, Int, Int),
  place: [i128; 3],
  min_cover: Percent,
  has_counts: Bool,
  nodata: Int? = none,
}

pub type Choice = level(Int) | fit(Int)

pub fn Request.arguments(self) -> Text {
  choice = match @choice {
    :level(number) => "--level {number}"
    :fit(most) => "--fit {most}"
  }

  var words: List<Text> = [
    choice,
    "--window {@window.0} {@window.1} {@window.2} {@window.3}",
    "--place {@place.map(units => decimal_text(units, 18)).join(" ")}",
    "--min-cover {@min_cover}{if @has_counts { " --counts" } else { "" }}",
  ]

  if @nodata is some(value) { words.push("--nodata {value}") }
  words.join(" ")
}

// Any request that a raster of more than one cell allows.
pub data DrawnRequest {
  is_fit: Bool,
  number: u8,
  window: [u8; 4],
  place: [i32; 3],
  scale: u8,
  min_cover: Percent,
  has_counts: Bool,
  nodata: DrawnNoData,
}

// A likely value is one that a sample's means or counts often have.
pub type DrawnNoData = default | likely(u8) | other(i32)

const likely_values = [0, 1, 2, 3, 4, 16, 17, -1, 65504, -65504]

pub fn DrawnRequest.on(self, grid: Grid) -> Request {
  (column, row) = (@window[0] % grid.width, @window[1] % grid.height)
  width = grid.width - column - @window[2] % (grid.width - column)
  height = grid.height - row - @window[3] % (grid.height - row)
  scale: i128 = 10.pow(@scale % 18)
  Request {
    choice: if @is_fit { :fit(1 + @number % 12) } else { :level(1 + @number % pyramid(grid).size) },
    window: (column, row, width, height),
    place: [@place[0] * scale, @place[1] * scale, (Int(@place[2]).abs() + 1) * scale],
    min_cover: @min_cover,
    has_counts: @has_counts,
    nodata: match @nodata {
      :default => none
      :likely(index) => likely_values[index % likely_values.size]
      :other(value) => Int(value) % 1_000_000_000
    },
  }
}

// The columns or rows of a level that have any of these of the raster's beneath them.
fn over(first: Int, count: Int, number: Int) -> List<Int> {
  var found = List<Int>()
  for index in first..first + count { found.push_unique(index / 2.pow(number)) }
  found
}

fn Request.level_number(self) -> Int {
  (column, row, width, height) = @window
  match @choice {
    :level(number) => number
    :fit(most) => {
      List
          .filled_by(32, index => index + 1)
          .first_where(
            n => over(column, width, n).size <= most and over(row, height, n).size <= most
          )
        else panic("level 32 has one cell")
    }
  }
}

// The first cell that has readings, and would be printed just as a hole is.
pub data Mistaken { column: Int, row: Int, level: Int, nodata: Int }

// What an export of this raster's pyramid prints.
pub fn Grid.exported(self, request: Request) -> Text {
  nodata = request.nodata else -99999
  (column, row, width, height) = request.window
  number = request.level_number()
  (level, side) = (pyramid(self)[number - 1], request.place[2] * 2.pow(number))
  (columns, rows) = (over(column, width, number), over(row, height, number))
  var lines: List<Text> = [
    "ncols {columns.size}",
    "nrows {rows.size}",
    "xllcorner {decimal_text(request.place[0] + columns[0] * side, 18)}",
    "yllcorner {decimal_text(request.place[1] - (rows[0] + rows.size) * side, 18)}",
    "cellsize {decimal_text(side, 18)}",
    "NODATA_value {nodata}",
  ]

  for y in rows {
    values: List<Text> = columns.map(x => {
      index = y * level.grid.width + x
      (bits, count) = (level.grid.cells[index], level.coverage[index])
      if 100 * count < request.min_cover * @square(x, y, 2.pow(number)).size { return "{nodata}" }
      if is_nan(bits) {
        return if request.has_counts { "0" } else { "{nodata}" }
      }

      text: Text = if request.has_counts { "{count}" } else { reading_text(bits) }
      if text == "{nodata}" { fail Mistaken { column: x, row: y, level: number, nodata } }
      text
    })

    lines.push(values.join(" "))
  }

  lines.join("\n") + "\n"
}
