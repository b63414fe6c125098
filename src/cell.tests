fn cell(mean: F32, coverage: Int) -> Cell { Cell { mean: F16.from_f32(mean), coverage } }

test "a child counts in proportion to its coverage" {
  expect pool(cell(1.0, 1), cell(2.0, 1), cell(3.0, 1), cell(6.0, 1)) == cell(3.0, 4)
  expect pool(cell(100.0, 1), cell(10.0, 4), hole, cell(10.0, 4)) == cell(20.0, 9)
  expect pool(hole, hole, cell(-7.5, 3), hole) == cell(-7.5, 3)
  expect pool(hole, hole, hole, hole) == hole
}

test "every kind of NaN is a hole, and nothing else is" {
  for bits in 0..=0xffff {
    is_nan = bits & 0x7fff > 0x7c00
    original = Cell.original(F16.from_bits(u16(bits)))
    expect original.coverage == if is_nan { 0 } else { 1 }
    if is_nan { expect pool(original, hole, hole, hole) == hole }
  }
}

test "a mean is rounded once, with ties to even" {
  // From 2,048 up, half floats are 2 apart.
  expect pool(cell(2048.0, 1), cell(2050.0, 1), hole, hole).mean.to_f32() == 2048.0
  expect pool(cell(2050.0, 1), cell(2052.0, 1), hole, hole).mean.to_f32() == 2052.0

  // This is so little above 2,049 that rounding to an F32 first would make it a tie.
  expect pool(cell(2048.0, 1 << 20), cell(2050.0, (1 << 20) + 1), hole, hole).mean.to_f32()
    == 2050.0
}

test "a small reading survives beside large ones that cancel" {
  expect pool(cell(65_504.0, 1), cell(0.001, 1), cell(-65_504.0, 1), cell(0.001, 1))
    == cell(F16.from_f32(0.001).to_f32() / 2.0, 4)
}

test "the infinities in an estimate's sample never make a hole" {
  (up, down) = (cell(F32.infinity(), 1), cell(-F32.infinity(), 1))
  expect pool(up, cell(5.0, 4), hole, hole) == cell(F32.infinity(), 5)
  expect pool(hole, hole, cell(5.0, 4), down) == cell(-F32.infinity(), 5)
  expect pool(up, hole, hole, down) == cell(0.0, 2)
}

// Each step of a mean keeps order, so a parent is between those of two flat blocks: one of its
// smallest child, and one of its largest. So it's here that rounding could push it out of range.
test "a flat block keeps its value, for every half float" {
  for bits in 0..=0x7c00 {
    value = F16.from_bits(u16(bits)).to_f32()
    for mean in [value, -value] {
      parent = pool(cell(mean, 3), cell(mean, 1_000_003), cell(mean, 1), cell(mean, (1 << 50) - 1))
      expect parent.mean.to_f32() == mean
    }
  }
}

type Weight = Int where 1 <= it <= 1 << 53

test "a parent lies between its present children" (drawn: [(u16, Weight); 4]) {
  block = drawn.map(((bits, weight)) => {
    if bits & 0x7fff > 0x7c00 { hole } else { Cell { mean: F16.from_bits(bits), coverage: weight } }
  })

  present = block.filter(child => child.coverage > 0).map(child => child.mean.to_f32())
  mean = pool(block[0], block[1], block[2], block[3]).mean.to_f32()
  expect present.is_empty() or (present.any(x => x <= mean) and present.any(x => x >= mean))
}
