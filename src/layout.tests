import ./level { Level }

fn header(width: u32, height: u32) -> List<u8> {
  concat(["NDR1", width.le_bytes(), height.le_bytes()])
}

test "a header has to match the size of its file" {
  shape = Shape { width: 5, height: 3 }
  expect read_raster_header(header(5, 3), 42) == shape
  file_size = each(12, 41, 43)
  expect read_raster_header(header(5, 3), file_size) fails BadRaster.wrong_size(shape, file_size)
}

test "a damaged header is refused" {
  expect read_raster_header(header(1, 1)[..11], 11) fails :not_a_raster
  expect read_raster_header(pyramid_header(Shape { width: 1, height: 1 }), 14) fails :not_a_raster
  expect read_raster_header(header(0, 3), 12) fails :no_cells
  expect read_raster_header(header(3, 0), 12) fails :no_cells

  // The size of these cells doesn't fit in an Int.
  expect read_raster_header(header(1 << 31, 1 << 31), 12) fails :wrong_size(_, _)
}

test "a row has its means and then its counts, which widen after level 3" {
  column = Level {
    shape: Shape { width: 1, height: 4 },
    kind: counts_of(2),
    bytes: [0, 0x3c, 32, 0, 0x3c, 32, 0, 0x7e, 0, 0, 0x7e, 0],
  }

  expect level_header(3, column.shape.halved()) == [1, 0, 0, 0, 2, 0, 0, 0, 1, 0, 0, 0]
  expect column.halved(counts_of(3)) == [0, 0x3c, 64, 0, 0x7e, 0]

  counts = [1 << 32, 2, 0].flat_map(count => copy u64(count).le_bytes()[..])
  bytes = concat([[0, 0x3c, 0, 0x3c, 0, 0x7e], counts])
  row = Level { shape: Shape { width: 3, height: 1 }, kind: counts_of(16), bytes }
  expect level_header(4, row.shape.halved()) == [2, 0, 0, 0, 1, 0, 0, 0, 8, 0, 0, 0]
  expect row.halved(counts_of(17))
    == [0, 0x3c, 0, 0x7e, 2, 0, 0, 0, 1, 0, 0, 0, 0, 0, 0, 0, 0, 0, 0, 0]
}

test "each level follows the last, after a header" {
  levels = places(Shape { width: 19, height: 3 })
  expect levels.map(level => level.start) == [24, 96, 123, 144, 176]
  expect levels[0].row_start(1) == 54
  expect end_of(levels) == 186
  expect end_of(places(Shape { width: 1, height: 1 })) == 12
}
