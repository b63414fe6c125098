fn sizes_above(width: Side, height: Side) -> Text {
  Shape { width, height }.coarser().map(shape => "{shape}").join(", ")
}

expect sizes_above(5, 3) == "3 x 2, 2 x 1, 1 x 1"
expect sizes_above(1, 4) == "1 x 2, 1 x 1"
expect sizes_above(1, 1) == ""
expect Shape { width: 0xffff_ffff, height: 1 }.coarser().size == 32
