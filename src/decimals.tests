import ./model

fn reading_text(bits: u16) -> Text {
  var text = ""
  add_reading(edit text, F16.from_bits(bits))
  text
}

expect reading_text(0x7052) == "8848"
expect reading_text(0x4c93) == "18.296875"
expect reading_text(0x8001) == "-0.000000059604644775390625"
expect reading_text(0xfbff) == "-65504"
expect reading_text(0x8000) == "0"

test "every reading is written as the model writes it, and none as a hole is" {
  for magnitude in 0..0x7c00 {
    for bits in [u16(magnitude), u16(magnitude) | 0x8000] {
      expect reading_text(bits) == model.reading_text(bits)
      expect reading_text(bits) != "-99999"
    }
  }
}
