// The cells, rasters and files that several modules' tests use.
import ./model { Grid, Sample, SmallSide }

// The bits of some half floats.
pub const nan: u16 = 0x7e00
pub const infinity: u16 = 0x7c00
pub const minus_infinity: u16 = 0xfc00
pub const ten: u16 = 0x4900
pub const minus_ten: u16 = 0xc900
pub const twenty: u16 = 0x4d00
pub const forty: u16 = 0x5100
pub const minus_32768: u16 = 0xf800

// Sea temperatures, of which about 30% are holes.
pub fn sample_grid(width: SmallSide, height: SmallSide) -> Grid {
  Sample { width, height, holes: 30, readings: :temperatures, seed: 7 }.grid()
}

// Four 10s and a lonely 40. Level 1 has a 10 and a 40 above two holes, and level 2 is a 16.
pub fn three_by_three() -> Grid {
  Grid { width: 3, height: 3, cells: [ten, ten, forty, ten, ten, nan, nan, nan, nan] }
}

// It begins as a pyramid does, but no build could have written it.
pub const earlier_output = "NDP1, earlier"
