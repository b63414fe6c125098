// A raster or a level of its pyramid in memory, or a run of its rows, and how it's halved.
import ./block { Block }
import ./cell { Cell, hole, pool }
import ./quick
import ./rows { Counts, Row, are_pooled }
import ./shape { Shape, Side }

// The bytes are as they are in the file: each row's means followed by its counts, from the top
// down.
pub data Level { shape: Shape, kind: Counts, bytes: [u8] } where bytes.size == size_of(shape, kind)

pub fn row_size(width: Side, kind: Counts) -> Size { width * (2 + kind.size) }
pub fn size_of(shape: Shape, kind: Counts) -> Size { shape.height * row_size(shape.width, kind) }

// Returns an empty row below the level's last.
pub fn Level.row(self, y: Size) -> Row {
  if y >= @shape.height { return Row { kind: @kind, means: [], counts: [] } }
  bytes = @bytes.chunk(y, row_size(@shape.width, @kind))
  Row { kind: @kind, means: bytes[..2 * @shape.width], counts: bytes[2 * @shape.width..] }
}

// Returns a hole beyond the level's edges.
pub spec fn Level.cell(self, x: Int, y: Int) -> Cell {
  if 0 <= x < @shape.width and 0 <= y < @shape.height { @row(y).cell(x) } else { hole }
}

// The cells that the claims speak of are where README.md says.
pub proof fn cells_are_in_place(level: Level, x: Int, y: Int) {
  require 0 <= x < level.shape.width, 0 <= y < level.shape.height

  spec (width, cell) = (level.shape.width, level.cell(x, y))
  claim match level.kind {
    :implied => cell.mean.bits() == level.bytes.load_le16(2 * width * y + 2 * x)
    :narrow => cell.mean.bits() == level.bytes.load_le16(3 * width * y + 2 * x)
      and cell.coverage == level.bytes[3 * width * y + 2 * width + x]
    :wide => cell.mean.bits() == level.bytes.load_le16(10 * width * y + 2 * x)
      and u64.wrap(cell.coverage) == level.bytes.load_le64(10 * width * y + 2 * width + 8 * x)
  }
}

// Whether each cell is sound, and covers no more than `most` real cells.
pub spec fn Level.is_sound_up_to(self, most: Int) -> Bool {
  every y in 0..@shape.height { @row(y).is_sound_up_to(most) }
}

// Whether each cell is finite or a hole.
pub spec fn Level.has_no_infinity(self) -> Bool {
  every y in 0..@shape.height {
    every x in 0..@shape.width { not @cell(x, y).is_infinite() }
  }
}

// The children of the parent at (x, y).
pub spec fn Level.block(self, x: Int, y: Int) -> Block {
  Block {
    a: @cell(2 * x, 2 * y),
    b: @cell(2 * x + 1, 2 * y),
    c: @cell(2 * x, 2 * y + 1),
    d: @cell(2 * x + 1, 2 * y + 1),
  }
}

// Whether `next` is the next coarser level.
pub spec fn Level.halves_to(self, next: Level) -> Bool {
  @shape.halves_to(next.shape) and every y in 0..next.shape.height {
    every x in 0..next.shape.width { @block(x, y).pools_to(next.cell(x, y)) }
  }
}

// Whether `next` has the very bits that the 64-bit rule gives.
spec fn Level.halves_exactly_to(self, next: Level) -> Bool {
  every y in 0..next.shape.height {
    every x in 0..next.shape.width {
      Block { a, b, c, d } = @block(x, y)
      next.cell(x, y) == pool(a, b, c, d)
    }
  }
}

// Fills `out` with the next coarser level, whose counts are of this kind.
pub fn Level.halve(self, kind: Counts, edit out: [u8]) {
  require kind != :implied, out.size == size_of(@shape.halved(), kind)
  proved require kind is :wide or @is_sound_up_to(63)
  claim never panics
  claim @halves_to(Level { shape: @shape.halved(), kind, bytes: out })
  tested claim @halves_exactly_to(Level { shape: @shape.halved(), kind, bytes: out })

  shape = @shape.halved()
  for y in 0..shape.height {
    invariant every done in 0..y {
      @has_parents(done, Level { shape, kind, bytes: out }.row(done))
    }

    spec before = out
    edit row = out.chunk(y, row_size(shape.width, kind))
    split = 2 * shape.width
    quick.pool_rows(@row(2 * y), @row(2 * y + 1), kind, edit row[..split], edit row[split..])
    prove every done in 0..y {
      Level { shape, kind, bytes: out }.row(done) == Level { shape, kind, bytes: before }.row(done)
    }
  }
}

// Whether `parents` is row y of the next coarser level.
spec fn Level.has_parents(self, y: Size, parents: Row) -> Bool {
  are_pooled(@row(2 * y), @row(2 * y + 1), parents, parents.width())
}

// Returns the bytes of the next coarser level.
pub fn Level.halved(self, kind: Counts) -> List<u8> {
  require kind != :implied
  proved require kind is :wide or @is_sound_up_to(63)
  claim result.size == size_of(@shape.halved(), kind)
  claim @halves_to(Level { shape: @shape.halved(), kind, bytes: result })

  var bytes = List.filled(size_of(@shape.halved(), kind), u8(0))
  @halve(kind, edit bytes)
  bytes
}
