import random
import ./cell { Cell }

data StoredRow { kind: Counts, means: List<u8> = [], counts: List<u8> = [] }

fn StoredRow.row(self) -> Row { Row { kind: @kind, means: @means, counts: @counts } }

fn stored(kind: Counts, cells: [Cell]) -> StoredRow {
  var row = StoredRow { kind }
  for cell in cells {
    row.means.put_le16(cell.mean.bits())
    if kind is :narrow { row.counts.push(u8(cell.coverage)) }
  }

  row
}

fn repeated(kind: Counts, width: Size, mean: F32, coverage: Int) -> StoredRow {
  stored(kind, List.filled(width, Cell { mean: F16.from_f32(mean), coverage }))
}

fn expect_plain_answer(upper: StoredRow, lower: StoredRow) {
  var fast = repeated(:narrow, (upper.row().width() + 1) / 2, 7.0, 255), plain = copy fast
  pool_rows(upper.row(), lower.row(), :narrow, edit fast.means, edit fast.counts)
  rows.plain_pool_rows(upper.row(), lower.row(), :narrow, edit plain.means, edit plain.counts)
  expect fast == plain
}

// Returns how many parents are pooled before the first detour.
fn quickly_pooled(upper: StoredRow, lower: StoredRow) -> Size {
  var out = repeated(:narrow, (upper.row().width() + 1) / 2, 7.0, 255)
  pool_while_exact(upper.row(), lower.row(), 0, edit out.means, edit out.counts)
}

// Readings have any sign, and sizes that are `spread` half floats apart at most, from `lowest` up.
fn random_row(
  edit rng: random.Rng,
  kind: Counts,
  width: Int,
  lowest: Int,
  spread: Int,
) -> StoredRow {
  stored(kind, List.filled_by(width, _ => {
    sign = u16(rng.below(2) << 15)
    if rng.below(3) == 0 {
      Cell { mean: F16.from_bits(sign | u16(0x7c01 + rng.below(1023))), coverage: 0 }
    } else {
      size = u16(min(lowest + rng.below(spread + 1), 0x7c00))
      Cell { mean: F16.from_bits(sign | size), coverage: 1 + rng.below(63) }
    }
  }))
}

test "it matches the plain loop, however far apart the readings are" (
  seed: u32,
  width: u8,
  is_original: Bool,
) {
  var rng = random.new(seed)
  kind = if is_original { Counts.implied } else { Counts.narrow }
  (lowest, spread) = (rng.below(0x7c00), rng.below(0x5000))
  upper = random_row(edit rng, kind, 32 + Int(width), lowest, spread)
  expect_plain_answer(upper, random_row(edit rng, kind, 32 + Int(width), lowest, spread))
}

test "it matches the plain loop at every width, with zeros, subnormals and infinities" {
  (width, kind) = (each(0..100), each(Counts.implied, Counts.narrow))
  var rng = random.new(u64(width))
  for (lowest, spread) in [(0, 0), (0, 3), (0, 0x800), (0x4c00, 3), (0x7bc0, 64)] {
    upper = random_row(edit rng, kind, width, lowest, spread)
    expect_plain_answer(upper, random_row(edit rng, kind, width, lowest, spread))
    expect_plain_answer(upper, StoredRow { kind })
  }
}

test "a sum that an F32 would round to a tie takes the detour, wherever it is" {
  (x, turns, kind) = (each(0..20), each(0..4), each(Counts.implied, Counts.narrow))

  // The mean is a hair above 1,024.5, so it rounds up.
  block: [F32; 4] = [2048.0, 2050.0, 0.0, 0.00001]
  var both = [repeated(kind, 200, 1.0, 1), repeated(kind, 200, 1.0, 1)]
  for index, mean in block {
    corner = (index + turns) % 4
    both[corner / 2].means.store_le16(4 * x + 2 * (corner % 2), F16.from_f32(mean).bits())
  }

  expect quickly_pooled(both[0], both[1]) == x - x % lanes
  expect_plain_answer(both[0], both[1])
}

test "ordinary readings and holes take no detour" {
  kind = each(Counts.implied, Counts.narrow)
  var rng = random.new(1)
  upper = random_row(edit rng, kind, 640, 0x4400, 0x800)
  expect quickly_pooled(upper, random_row(edit rng, kind, 640, 0x4400, 0x800)) == 320
}

test "a count that doesn't fit in a byte is left to the loop that refuses it" {
  row = repeated(:narrow, 64, 1.0, 64)
  expect quickly_pooled(row, row) == 0
}
