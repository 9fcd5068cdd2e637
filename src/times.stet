// Reads a time, as it's written in the file or given to --since.
import time
import unicode

const zone_starts = ascii_set("Zz+-")

// Fills in what was left out, to make a whole timestamp. A date alone is at midnight, missing
// seconds are 0, and a time with no zone is UTC.
fn parse_moment(text: Str) -> Moment? {
  date = text.first_bytes("2027-01-04".size)
  rest = text[date.size..]
  if rest.is_empty() { return time.parse("{date}T00:00:00Z") }

  clock = rest[..rest.bytes.find_in(zone_starts) else rest.size]
  seconds = if clock.size == "T09:00".size { ":00" } else { "" }
  zone = if clock.size < rest.size { rest[clock.size..] } else { "Z" }
  time.parse("{date}{clock}{seconds}{zone}")
}

// A whole number, or else a date as its microseconds since 1970.
pub type Time { pub readonly value: Int, pub readonly is_number: Bool }

pub fn parse(text: Str) -> Time? {
  if text.to_int() is some(value) { return Time { value, is_number: true } }
  Time { value: (try parse_moment(text)).micros(), is_number: false }
}

pub Time is Shown {
  fn text(self) -> Text {
    if @is_number { return "{@value}" }
    moment = Moment.checked_from_micros(@value) else panic("it was read from a date")
    "{moment}"
  }
}

pub Time is FromText {
  misfit = "should be like 2027-01-07 or 2027-01-07T09:30:00, or a whole number"
  fn read(text: Str) -> Time? { parse(unicode.trim(text)) }
}
