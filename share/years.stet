// Years are counted as astronomers count them, so that they can be added and subtracted: year 0 is
// 1 BC, and year -1 is 2 BC. People only ever see and type BC and AD.
import time

// This is 15,000 BC, which is well before the longest tree-ring chronology begins.
pub const earliest_year = -14_999

pub type Year = Int where earliest_year <= it <= 9_999

// The year in UTC.
pub fn year_of(moment: Moment) -> Year { time.date(moment).year.clamp(earliest_year, 9_999) }

pub fn year_text(year: Int) -> Text {
  if year <= 0 { "{1 - year} BC" } else if year < 1_000 { "AD {year}" } else { "{year}" }
}

pub fn span_text(first: Int, last: Int) -> Text { "{year_text(first)}–{year_text(last)}" }

// Reads a year such as "1642", "AD 45" or "330 BC".
pub fn parse_year(text: Str) -> Year? {
  upper = text.upper_ascii()
  match upper.words().list()[..] {
    [digits] | ["AD", digits] | [digits, "AD"] | [digits, "CE"] => Year.of(try counted(digits))
    [digits, "BC"] | [digits, "BCE"] => Year.of(1 - try counted(digits))
    else => none
  }
}

// Both eras are counted from 1.
fn counted(digits: Str) -> Int? {
  number = try digits.parse_digits(10)
  if number >= 1 { number } else { none }
}
