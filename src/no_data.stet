// The number that marks an export's holes and hidden cells.

// It keeps its text, since an export may print that for most of its cells.
pub type NoData { pub readonly value: i32, pub readonly word: Text }

// No half float is this low.
pub const usual = NoData(-99999)

pub fn NoData.new(value: i32) -> NoData { NoData { value, word: "{value}" } }

pub NoData is Shown {
  fn text(self) -> Text { @word }
}

pub NoData is FromText {
  misfit = "must be an optional minus and 1 to 9 digits"

  fn read(text: Str) -> NoData? {
    digits = text.trim_prefix("-")
    if digits.size > 9 { return none }
    size = i32(try digits.parse_digits(10))
    NoData(if text.starts_with("-") { -size } else { size })
  }
}
