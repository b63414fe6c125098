// Writes numbers exactly, in plain decimals: no exponent, no needless zero, and no minus on zero.
import half { F16 }

// Every finite half float is a whole number of steps of 2^-24.
const steps_in_one = 1 << 24

pub fn add_reading(edit text: Text, reading: F16) {
  steps = (F64(reading.to_f32()) * F64(steps_in_one)).to_int() else panic("a reading is finite")
  if steps < 0 { text.push('-') }
  text.add_int(steps.abs() / steps_in_one)
  var fraction = steps.abs() % steps_in_one
  if fraction != 0 { text.push('.') }
  while fraction != 0 {
    text.push('0' + u8(fraction * 10 / steps_in_one))
    fraction = fraction * 10 % steps_in_one
  }
}
