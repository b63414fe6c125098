// Writes numbers exactly, in plain decimals: no exponent, no needless zero, and no minus on zero.
import half { F16 }

// Every finite half float is a whole number of steps of 2^-24.
const steps_in_one = 1 << 24

pub fn add_reading(edit text: Text, reading: F16) {
  steps = (F64(reading.to_f32()) * F64(steps_in_one)).to_int() else panic("a reading is finite")
  if steps < 0 { text.push('-') }
  text.add_int(steps.abs() / steps_in_one)
  var fraction = steps.abs() % steps_in_one
  if fraction != 0 { text.push('.') }
  while fraction != 0 {
    text.push('0' + u8(fraction * 10 / steps_in_one))
    fraction = fraction * 10 % steps_in_one
  }
}

const max_whole_digits = 9
const max_places = 18
const units_in_one = 1_000_000_000_000_000_000

// A coordinate or a length on the map, in units of 10^-18.
pub data MapNumber { units: i128 }

pub const zero = MapNumber { units: 0 }
pub const one = MapNumber { units: units_in_one }

pub MapNumber is Shown {
  fn text(self) -> Text {
    sign = if @units < 0 { "-" } else { "" }
    (whole, fraction) = (@units.abs() / units_in_one, Int(@units.abs() % units_in_one))
    if fraction == 0 { return "{sign}{whole}" }
    var text = "{sign}{whole}.{fraction.zero_pad(max_places)}"
    while text.ends_with("0") { text.truncate(text.size - 1) }
    text
  }
}

// Reads an optional minus, 1 to 9 digits, and optionally a point and 1 to 18 more.
pub fn MapNumber.parse(text: Str) -> MapNumber? {
  (whole, fraction) = text.trim_prefix("-").cut('.')
  places = fraction else "0"
  if whole.size > max_whole_digits or places.size > max_places { return none }
  units = i128(try whole.parse_digits(10)) * units_in_one
    + i128(try places.parse_digits(10)) * 10.pow(max_places - places.size)
  MapNumber { units: if text.starts_with("-") { -units } else { units } }
}
