import ./model

fn reading_text(bits: u16) -> Text {
  var text = ""
  add_reading(edit text, F16.from_bits(bits))
  text
}

expect reading_text(0x7052) == "8848"
expect reading_text(0x4c93) == "18.296875"
expect reading_text(0x8001) == "-0.000000059604644775390625"
expect reading_text(0xfbff) == "-65504"
expect reading_text(0x8000) == "0"

test "every reading is written as the model writes it, and none as a hole is" {
  for magnitude in 0..0x7c00 {
    for bits in [u16(magnitude), u16(magnitude) | 0x8000] {
      expect reading_text(bits) == model.reading_text(bits)
      expect reading_text(bits) != "-99999"
    }
  }
}

fn rewritten(text: Str) -> Text? { MapNumber.parse(text).map(number => "{number}") }

test "a map number is written back without its needless zeros" {
  (given, written) = each(
    ("0", "0"),
    ("-0.000", "0"),
    ("090.0", "90"),
    ("-0.50", "-0.5"),
    ("100.0100", "100.01"),
    ("0.000000000000000001", "0.000000000000000001"),
    ("-999999999.999999999999999999", "-999999999.999999999999999999"),
  )
  expect rewritten(given) == written
}

test "a malformed map number is refused" {
  for text in [
    "", "-", "--1", "+1", "1.", ".5", "-.5", "1.-5", "1.+5", "1.2.3", "1e3", " 1", "1_0",
  ] {
    expect rewritten(text) is none
  }

  expect rewritten(each("1000000000", "0000000001", "0.0000000000000000000")) is none
}

test "a map number is written as the model writes it" (high: Int, low: Int, zeros: u8) {
  units = (i128(high) * low / 10.pow(zeros % 19)) * 10.pow(zeros % 19)
  expect "{MapNumber { units }}" == model.decimal_text(units, 18)
}
