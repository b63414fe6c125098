import random

// Returns the means and the counts of a row, a third of whose cells are holes.
fn random_row(edit rng: random.Rng, width: Int, kind: Counts) -> (List<u8>, List<u8>) {
  var means = List<u8>(), counts = List<u8>()
  for _ in 0..width {
    count = rng.below(3) * rng.below(if kind is :wide { 1 << 40 } else { 32 })
    means.put_le16(if count == 0 { hole.mean.bits() } else { u16(rng.below(0x7c01)) })
    counts.extend(u64(count).le_bytes()[..kind.size])
  }

  (means, counts)
}

test "the paired loop matches the plain one, at widths around a vector's" {
  (width, has_lower) = (each(0..140), each(true, false))
  (from, kind) = each(
    (Counts.implied, Counts.narrow),
    (Counts.narrow, Counts.narrow),
    (Counts.narrow, Counts.wide),
    (Counts.wide, Counts.wide),
  )
  var rng = random.new(u64(width))
  above = random_row(edit rng, width, from)
  below = random_row(edit rng, if has_lower { width } else { 0 }, from)
  upper = Row { kind: from, means: above.0, counts: above.1 }
  lower = Row { kind: from, means: below.0, counts: below.1 }

  var fast = random_row(edit rng, (width + 1) / 2, kind)
  var plain = random_row(edit rng, (width + 1) / 2, kind)
  pool_rows(upper, lower, kind, edit fast.0, edit fast.1)
  plain_pool_rows(upper, lower, kind, edit plain.0, edit plain.1)
  expect fast == plain
}
