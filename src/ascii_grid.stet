// The text of an Esri ASCII grid of some of a level's cells.
import ./decimals { MapNumber }
import ./flaws
import ./rows { Row }
import ./selection { Selection }

// The map coordinates of the grid's bottom left corner, and the side of its cells.
data Frame { west: MapNumber, south: MapNumber, side: MapNumber }

fn frame_of(selection: Selection) -> Frame {
  // A GIS counts cells from that corner. Each line between them falls where the raster's line does.
  spec span = 1 << selection.level.number
  claim every x: Int {
    result.west.units + (x - selection.cells.left) * result.side.units
      == selection.ground.west.units + x * span * selection.ground.side.units
  }

  claim every y: Int {
    result.south.units + (selection.cells.bottom - y) * result.side.units
      == selection.ground.north.units - y * span * selection.ground.side.units
  }

  side = selection.ground.side.units * (1 << selection.level.number)
  Frame {
    west: MapNumber { units: selection.ground.west.units + selection.cells.left * side },
    south: MapNumber { units: selection.ground.north.units - selection.cells.bottom * side },
    side: MapNumber { units: side },
  }
}

pub fn header(selection: Selection) -> Text {
  Frame { west, south, side } = frame_of(selection)
  """
    ncols {selection.cells.width()}
    nrows {selection.cells.height()}
    xllcorner {west}
    yllcorner {south}
    cellsize {side}
    NODATA_value {selection.style.marker}

    """
}

// Adds a part of row y, which begins at column `left`, unless it's damaged or has a clash.
pub fn add_row(edit text: Text, selection: Selection, left: Size, y: Size, row: Row) {
  // No reading that's printed can be mistaken for a hole.
  claim if succeeds {
    every x in left..left + row.width() {
      match selection.style.entry(row.cell(x - left), selection.cells_beneath(x, y)) {
        :blank => true
        :mean(mean) => F64(mean.to_f32()) != F64(selection.style.marker.value)
        :count(count) => row.cell(x - left).is_nan() or count != selection.style.marker.value
      }
    }
  }

  // An export has searched these cells already, but it has read them again since, and the file may
  // have changed. So the claim can only rest on a search of the very bytes that are printed.
  flaws.refuse_damage(selection, left, y, row)
  flaws.refuse_clash(selection, left, y, row)
  for index in 0..row.width() {
    match selection.style.entry(row.cell(index), selection.cells_beneath(left + index, y)) {
      :blank => text.add(selection.style.marker.word)
      :mean(reading) => decimals.add_reading(edit text, reading)
      :count(count) => text.add_int(count)
    }

    text.push(if left + index + 1 == selection.cells.right { '\n' } else { ' ' })
  }
}
