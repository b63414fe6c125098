// Why the counts of levels 1 to 3 fit their byte: a cell of level n covers at most 4^n real cells.
import ../cell { Cell }
import ../layout { counts_of, last_narrow_level }
import ../level { Level, row_size }
import ../rows { Row }
import ../shape { Side }

spec fn most_beneath(number: Int) -> Int {
  require 0 <= number < last_narrow_level

  1 << (2 * number)
}

// Whether these are rows of level `number`, and their parents' counts will fit.
pub spec fn can_halve(children: Level, number: Int) -> Bool {
  number >= 0
    and children.kind == counts_of(number)
    and (number >= last_narrow_level or children.is_sound_up_to(most_beneath(number)))
}

// The same of a buffer, which may have no rows.
pub spec fn can_halve_bytes(bytes: [u8], width: Side, number: Int) -> Bool {
  opaque
  size = row_size(width, counts_of(number))
  number >= 0
    and bytes.size <= 1 << 56
    and bytes.size % size == 0
    and every y in 0..bytes.size / size { can_halve_row(nth_row(bytes, y, size), width, number) }
}

spec fn nth_row(bytes: [u8], y: Int, size: Int) -> [u8] {
  opaque

  require y >= 0, size > 0, (y + 1) * size <= bytes.size
  claim result.size == size

  bytes[y * size..(y + 1) * size]
}

spec fn can_halve_row(bytes: [u8], width: Side, number: Int) -> Bool {
  opaque

  require number >= 0, bytes.size == row_size(width, counts_of(number))

  row = Row { kind: counts_of(number), means: bytes[..2 * width], counts: bytes[2 * width..] }
  number >= last_narrow_level or row.is_sound_up_to(most_beneath(number))
}

pub proof fn a_raster_can_be_halved(raster: Level) {
  require raster.kind is :implied
  claim can_halve(raster, 0)
}

pub proof fn parents_can_be_halved(children: Level, parents: Level, number: Int) {
  require can_halve(children, number),
    children.halves_to(parents),
    parents.kind == counts_of(number + 1)
  claim can_halve(parents, number + 1)

  if number + 1 < last_narrow_level {
    prove every y in 0..parents.shape.height {
      every x in 0..parents.shape.width {
        parents.cell(x, y).is_sound() and parents.cell(x, y).coverage <= most_beneath(number + 1)
      }
    } by {
      parent_is_bounded(children, x, y, parents.cell(x, y), most_beneath(number))
    }
  }
}

proof fn parent_is_bounded(children: Level, x: Int, y: Int, parent: Cell, most: Int) {
  require 0 <= most <= 63, children.is_sound_up_to(most), children.block(x, y).pools_to(parent)
  claim parent.is_sound() and parent.coverage <= 4 * most

  unfold children.block(x, y).pools_to(parent)
  child_is_bounded(children, 2 * x, 2 * y, most)
  child_is_bounded(children, 2 * x + 1, 2 * y, most)
  child_is_bounded(children, 2 * x, 2 * y + 1, most)
  child_is_bounded(children, 2 * x + 1, 2 * y + 1, most)  // and so all four
}

proof fn child_is_bounded(children: Level, x: Int, y: Int, most: Int) {
  require most >= 0, children.is_sound_up_to(most)
  claim children.cell(x, y).is_sound() and children.cell(x, y).coverage <= most
}

pub proof fn bytes_are_rows(rows: Level, number: Int) {
  require number >= 0, rows.kind == counts_of(number)
  claim can_halve(rows, number) == can_halve_bytes(rows.bytes, rows.shape.width, number)

  size = row_size(rows.shape.width, rows.kind)
  prove every y in 0..rows.shape.height {
    can_halve_row(nth_row(rows.bytes, y, size), rows.shape.width, number)
      == (number >= last_narrow_level or rows.row(y).is_sound_up_to(most_beneath(number)))
  }
}

proof fn no_rows(bytes: [u8], width: Side, number: Int) {
  about can_halve_bytes(bytes, width, number)

  require number >= 0, bytes.size == 0

  claim can_halve_bytes(bytes, width, number)
}

// Cuts a buffer after its first `height` rows.
pub proof fn rows_split(bytes: [u8], height: Int, width: Side, number: Int) {
  spec size = row_size(width, counts_of(number))

  require height >= 0, height * size <= bytes.size <= 1 << 56

  spec (upper, lower) = (bytes[..height * size], bytes[height * size..])
  claim can_halve_bytes(bytes, width, number)
    == (can_halve_bytes(upper, width, number) and can_halve_bytes(lower, width, number))

  unfold can_halve_bytes(bytes, width, number)
  unfold can_halve_bytes(upper, width, number)
  unfold can_halve_bytes(lower, width, number)
  prove upper.size / size == height and upper.size % size == 0
  prove every y in 0..height { nth_row(upper, y, size) == nth_row(bytes, y, size) }

  prove every y in 0..lower.size / size {
    nth_row(lower, y, size) == nth_row(bytes, y + height, size)
  }
}

pub proof fn parents_are_added(children: Level, earlier: [u8], added: [u8], number: Int) {
  spec (shape, kind) = (children.shape.halved(), counts_of(number))

  require can_halve(children, number - 1), can_halve_bytes(earlier, shape.width, number)
  require earlier.size + added.size <= 1 << 56, added.size == level.size_of(shape, kind)
  require children.halves_to(Level { shape, kind, bytes: added })

  claim can_halve_bytes(earlier + added, shape.width, number)

  parents_can_be_halved(children, Level { shape, kind, bytes: added }, number - 1)
  bytes_are_rows(Level { shape, kind, bytes: added }, number)
  size = row_size(shape.width, kind)
  rows_split(earlier + added, earlier.size / size, shape.width, number)
}
