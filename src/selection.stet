// What an export's options select from a pyramid.
import ./ground { Ground }
import ./layout { Place }
import ./shape { Shape }
import ./style { Style }
import ./window { Window }

// `cells` is in the level's own columns and rows.
pub data Selection { raster: Shape, level: Place, cells: Window, ground: Ground, style: Style }

// How many of the raster's cells lie beneath cell (x, y) of the level.
pub fn Selection.cells_beneath(self, x: Int, y: Int) -> i128 {
  @raster.cells_beneath(@level.number, x, y)
}
