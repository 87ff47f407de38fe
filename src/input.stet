// What the input files have in common: CSV with a header, names, times, and a way to refuse them.
import csv
import time
import ./units { Seconds }

// Input that can't be accepted, with the reason in the user's words.
pub data Refusal { reason: Text }

// The id of a site or a bank.
pub type Name = Text where not it.is_empty(), "can't be blank"

// Nigeria keeps West Africa Time all year.
const local_offset = 1h

// Passes on each row in turn, and adds the line's number to a refusal.
pub fn each_row<Row: csv.Csv + Owned>(
  text: Str,
  optional_columns: [Str],
  handle: fn(Row) fails Refusal,
) fails Refusal {
  options = csv.RecordOptions { allow_missing: optional_columns, trim_cells: true }
  var reader = csv.named_reader(text, ',') catch e { fail Refusal { reason: "{e}" } }
  while (reader.next() catch e { fail Refusal { reason: "{e}" } }) {
    // A spreadsheet saves a row that was cleared as a line of commas.
    if reader.row.all(cell => cell.is_blank()) { continue }
    row = reader.decode<Row>(options) catch e { fail Refusal { reason: "{e}" } }
    handle(row) catch e { fail Refusal { reason: "line {reader.line}: {e.reason}" } }
  }
}

// Reads a local time such as "2026-12-01 14:05", with or without seconds, or any RFC 3339 time.
pub fn parse_time(text: Str) -> Seconds? {
  moment = time.parse(text) else (try parse_local_time(text))
  Seconds.of(moment.seconds())
}

fn parse_local_time(text: Str) -> Moment? {
  (day, clock) = text.cut(if text.has('T') { 'T' } else { ' ' })
  date = try time.Date.parse(day)
  date.at(try time.TimeOfDay.parse(try clock)) - local_offset
}

// Writes a local time, in a form that `parse_time` reads back.
pub fn format_time(seconds: Seconds) -> Text {
  local = Moment.from_seconds(seconds) + local_offset
  clock = time.time_of_day(local)
  text = "{time.date(local)} {clock.hour.zero_pad(2)}:{clock.minute.zero_pad(2)}"
  if clock.second == 0 { text } else { "{text}:{clock.second.zero_pad(2)}" }
}

test "a time with no offset is in West Africa Time" {
  expect parse_time("1970-01-01 01:01") == 60
  expect parse_time("1970-01-01T01:01:05") == 65
  expect parse_time("1970-01-01T00:01:00Z") == 60
  expect parse_time(each("", "1970-01-01", "01/12/2026 14:05", "1969-12-31 12:00")) is none
}

test "a time reads back as it was written" (seconds: u32) {
  expect parse_time(format_time(seconds)) == Int(seconds)
}
