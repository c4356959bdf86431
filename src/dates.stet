// Dates as RFC 3339 writes them. A Moment's own JSON won't do, since it can have a longer year.
import json
import time

const first_in_utc = Moment.from_seconds(-62_167_219_200)       // 0000-01-01T00:00:00Z
const last_in_utc = Moment.from_seconds(253_402_300_800) - 1us  // 9999-12-31T23:59:59.999999Z
const largest_offset = 23h + 59m

// A moment that's in the years 0 to 9999 in some time zone.
pub type Date = Moment
  where first_in_utc - largest_offset <= it <= last_in_utc + largest_offset, "must be RFC 3339"

// Writes it in UTC, or else in the nearest time zone where its year has four digits.
pub fn format(date: Date) -> Text {
  minutes_east = if date < first_in_utc {
    (first_in_utc - date).micros().ceil_div(60_000_000)
  } else if date > last_in_utc {
    -(date - last_in_utc).micros().ceil_div(60_000_000)
  } else {
    return time.format(date)
  }

  sign = if minutes_east < 0 { "-" } else { "+" }
  offset = "{(minutes_east.abs() / 60).zero_pad(2)}:{(minutes_east.abs() % 60).zero_pad(2)}"
  time.format(date + 1m * minutes_east).replace("Z", sign + offset)
}

// A date with its text, which may also have a time zone, nanoseconds or a leap second.
pub data Written { moment: Moment, text: Text }

pub Written is Shown, FromText {
  misfit = "must be RFC 3339"

  fn text(self) -> Text { @text }

  fn read(text: Str) -> Written? {
    Written { moment: try json.try_decode<Moment>(json.quote(text)), text }
  }
}
