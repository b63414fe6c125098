// Prints a level of a pyramid for a GIS.
import cli
import io
import ./ascii_grid { AsciiGrid }
import ./layout { Place }
import ./pyramid_file { PyramidFile }
import ./shape { Shape }
import ./window { Window }

pub data Options {
  level: Int,  // the level, numbered as in a build's report
}

pub Options is cli.Cli { level as "--level N" }

// What the options ask for that the pyramid doesn't have.
pub type Missing = level(number: Int)

Missing is Shown {
  fn text(self) -> Text {
    match self {
      :level(number) => "there's no level {number} in this pyramid"
    }
  }
}

// Only a patch's cells and their text are in memory at once.
const patch_cells = 1 << 14

pub fn print(path: Path, options: Options) {
  pyramid_file.with_open(path, source => {
    print_grid(source, choose_grid(source.raster, source.places, options), patch_cells)
  })
}

fn choose_grid(raster: Shape, places: [Place], options: Options) -> AsciiGrid fails Missing {
  level = places.first_where(place => place.number == options.level) else fail :level(options.level)
  AsciiGrid { raster, level, cells: Window.whole(level.shape) }
}

// The cells are read twice, since damage in the last has to stop the first from being printed.
fn print_grid(source: PyramidFile, grid: AsciiGrid, patch_size: Size) {
  grid.cells.each_patch(patch_size, patch => {
    source.each_row(grid.level, patch, (y, row) => grid.check_row(patch.left, y, row))
  })

  io.write_stdout(grid.header())
  grid.cells.each_patch(patch_size, patch => {
    var text = ""
    source.each_row(grid.level, patch, (y, row) => grid.add_row(edit text, patch.left, y, row))
    io.write_stdout(text)
  })
}
