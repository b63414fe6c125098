// Prints a level of a pyramid for a GIS.
import cli
import cores
import io
import ./ascii_grid
import ./flaws { Clash }
import ./ground { Ground }
import ./layout { Place }
import ./no_data { NoData }
import ./pyramid_file { PyramidFile }
import ./selection { Selection }
import ./shape { Shape }
import ./style { Percent, Style }
import ./window { Window }

pub data Options {
  level: Int?,  // the level, numbered as in a build's report
  fit: Fit?,  // or the finest level whose export has at most N columns and N rows
  window: Area?,  // a part of the raster, in its own cells, from 0 at the top left
  ground: Ground = ground.at_origin,  // the raster's top left corner, and its cells' side
  min_cover: Percent = 0,  // hide a cell if less of the raster beneath it than this is real
  counts: Bool,  // print counts in place of means
  // a whole number to mark holes and hidden cells, which no printed reading may equal
  nodata: NoData = no_data.usual,
} where (level is none) != (fit is none), "exactly one of --level and --fit is needed"

pub Options is cli.Cli {
  level as "--level N",
  fit as "--fit N",
  window as "--window COLUMN ROW WIDTH HEIGHT",
  ground as "--place WEST NORTH SIZE",
  min_cover as "--min-cover PERCENT",
  nodata as "--nodata VALUE"
}

type Fit = Int where it >= 1, "has to be at least 1"
type Area = (Int, Int, Int, Int) where it.2 >= 1 and it.3 >= 1, "can't be empty"

// No option may be given twice. The library's `reject_repeats` only sees to those that take a
// value, so --counts, which takes none, is checked here. Any word after "--" is a file's name.
pub fn refuse_repeated_counts(words: [Text]) {
  options = words[..words.find("--") else words.size]
  if options.count(word => word == "--counts") > 1 {
    fail cli.invalid("pyramid", "--counts was given twice")
  }
}

// What the options ask for that the pyramid doesn't have.
pub type Missing = level(number: Int) | window(raster: Shape)

Missing is Shown {
  fn text(self) -> Text {
    match self {
      :level(number) => "there's no level {number} in this pyramid"
      :window(raster) => "the window isn't inside the {raster} raster"
    }
  }
}

// The cores share a batch of this many patches, and only one batch's text is in memory at once.
// They matter most to a tall, narrow window, whose few cells are spread over most of the file.
const patch_cells = 1 << 12
const patches_per_batch = 16

pub fn print(path: Path, options: Options) {
  claim never uses files except [files.read]

  pyramid_file.with_open(path, source => {
    print_grid(source, select(source.raster, source.places, options), patch_cells)
  })
}

fn select(raster: Shape, places: [Place], options: Options) -> Selection fails Missing {
  proved require layout.are_above(places, raster)

  spec has_level = any place in places { options.level is none or options.level == place.number }
  claim (fails Missing.level(_)) == not has_level
  claim succeeds == (has_level and window_of(raster, options.window) is not none)
  claim if succeeds {
    result.raster == raster
      and result.ground == options.ground
      and result.style.marker == options.nodata
      and places.has(result.level)
      and window_of(raster, options.window) is some(window)
      and result.cells == window.above(result.level.number)
      and match options.fit {
        some(most) => result.level.number == window.finest_level_within(most)
        none => options.level == result.level.number
      }
  }

  // Any pyramid that has level 1 has one that fits, since its top is a single cell.
  var number = options.level else 1
  if not (1 <= number <= places.size) { fail :level(number) }
  window = window_of(raster, options.window) else fail :window(raster)
  if options.fit is some(most) { number = window.finest_level_within(most) }
  style = Style { has_counts: options.counts, min_cover: options.min_cover, marker: options.nodata }

  Selection {
    raster,
    level: places[number - 1],
    cells: window.above(number),
    ground: options.ground,
    style,
  }
}

// Returns none unless the area is wholly inside the raster.
fn window_of(raster: Shape, area: Area?) -> Window? {
  claim match area {
    none => result == Window { left: 0, top: 0, right: raster.width, bottom: raster.height }
    some((column, row, width, height)) => match result {
      none => column < 0 or row < 0 or column + width > raster.width or row + height > raster.height
      some(window) => window.left == column
        and window.top == row
        and window.right == column + width
        and window.bottom == row + height
        and window.right <= raster.width
        and window.bottom <= raster.height
    }
  }

  (left, top, width, height) = area else return Window.whole(raster)
  if not (0 <= left <= raster.width - width and 0 <= top <= raster.height - height) { return none }
  Window { left, top, right: left + width, bottom: top + height }
}

// The cells are read twice, since a flaw in the last has to stop the first from being printed.
fn print_grid(source: PyramidFile, selection: Selection, patch_size: Size) {
  refuse_flaws(source, selection, patch_size)
  io.write_stdout(ascii_grid.header(selection))
  selection.cells.each_patch(patches_per_batch * patch_size, batch => {
    for text in cores.map(batch.patches(patch_size), patch => text_of(source, selection, patch)) {
      io.write_stdout(text)
    }
  })
}

// Fails with the first damage, or else the first clash. Damage anywhere comes before a clash, since
// no other nodata value would help.
fn refuse_flaws(source: PyramidFile, selection: Selection, patch_size: Size) {
  var first_clash: Clash? = none
  selection.cells.each_patch(patches_per_batch * patch_size, batch => {
    patches = batch.patches(patch_size)
    for flaw in cores.map(patches, patch => flaws.first_in(source, selection, patch)) {
      if flaw is some(:damage(damage)) { fail damage }
      if flaw is some(:clash(clash)) { first_clash = first_clash else clash }
    }
  })

  if first_clash is some(clash) { fail clash }
}

fn text_of(source: PyramidFile, selection: Selection, patch: Window) -> Text {
  var text = ""
  source.each_row(selection.level, patch, (y, row) => {
    ascii_grid.add_row(edit text, selection, patch.left, y, row)
  })

  text
}
