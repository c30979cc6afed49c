// People read and write times in milliseconds. Six decimals hold every nanosecond.
import ./events { Time }

const decimals = 6
const nanoseconds_each = 1_000_000

pub fn text(nanoseconds: i128) -> Text {
  require nanoseconds >= 0

  "{nanoseconds / nanoseconds_each}.{Int(nanoseconds % nanoseconds_each).zero_pad(decimals)}"
}

pub fn parse(word: Str) -> Time? {
  (whole, after_point) = word.cut('.')
  fraction = after_point else "0"
  if whole.is_empty() or not 1 <= fraction.size <= decimals { return none }
  Time.of(try "{whole}{fraction.pad_end(decimals, '0')}".parse_digits(10))
}

// A duration from the command line, for others to be compared with.
pub data Threshold { nanoseconds: Time }

pub Threshold is Shown {
  fn text(self) -> Text { text(@nanoseconds) }
}

pub Threshold is FromText {
  misfit = "must be a time in milliseconds, with up to six decimals"

  fn read(word: Str) -> Threshold? { Threshold { nanoseconds: try parse(word) } }
}

test parse {
  "16"                   => 16_000_000
  "0.5"                  => 500_000
  "9223372036854.775807" => Int.max_value()
  "9223372036854.775808" => none
  "0.0000001"            => none
  "-1"                   => none
  "1."                   => none
  ".5"                   => none
}

test "a time reads back exactly" (time: Time) { expect parse(text(time)) == time }
