// Reads the time in a file's name. Names seldom give a zone, so a time is kept as it's written, in
// a Moment whose UTC clock shows the same.
import time
import zone

const digits = ascii_set("0123456789")

// Returns the first date and time in the name, such as 20270109_0800 or 2027-01-09T08:00:00, or a
// date and its Unix time. Failing that, it returns the first Unix time.
pub fn in_name(name: [u8]) -> Moment? {
  starts = number_starts(name)
  for start in starts {
    // Some times in milliseconds look like a date, a time and one more digit.
    if name.skip(start, digits) - start == 13 { continue }
    if date_and_time(name[start..]) is some(moment) { return moment }
  }

  for start in starts {
    // With no date to go by, a number that's padded with zeros is a counter.
    if name[start] != '0' and unix_time(name[start..]) is some(moment) { return moment }
  }

  none
}

// Reads a time as the report writes it. The seconds, or the whole time of day, may be left out.
pub fn parse(text: Str) -> Moment? {
  (date, time_of_day) = text.replace("T", " ").cut(' ')
  (try time.Date.parse(date)).at(try time.TimeOfDay.parse(time_of_day else "00:00"))
}

pub fn format(moment: Moment) -> Text { zone.format("%Y-%m-%d %H:%M:%S", moment) }

fn number_starts(name: [u8]) -> List<Size> {
  var starts = List<Size>()
  for at, byte in name {
    if byte.is_digit() and (at == 0 or not name[at - 1].is_digit()) { starts.push(at) }
  }

  starts
}

// Reads the number that the text begins with, if it has 10 digits, or 13 with milliseconds.
fn unix_time(text: [u8]) -> Moment? {
  if text.skip(0, digits) is not 10 | 13 { return none }
  Moment.checked_from_seconds(try text[..10].to_int())
}

// A name's date may be local, and so a day off from its Unix time's.
fn is_near(moment: Moment, date: time.Date) -> Bool {
  (time.date(moment).day_number() - date.day_number()).abs() <= 1
}

// The parts of the date have to be separated alike, and so do those of the time. That keeps a
// sensor's number from being read as a year, and a counter from being read as the seconds.
fn date_and_time(text: [u8]) -> Moment? {
  var reader = Reader { rest: text }
  year = try reader.number(4)
  date_separator = reader.separator()
  month = try reader.number(2)
  if reader.separator() != date_separator { return none }
  day = try reader.number(2)
  if not 1970 <= year <= 2999 { return none }
  date = try time.Date.of(year, month, day)
  is_separate = reader.separator() is not none
  if is_separate and unix_time(reader.rest) is some(moment) and is_near(moment, date) {
    return moment
  }

  hour = try reader.number(2)
  time_separator = reader.separator()
  minute = try reader.number(2)
  second = reader.seconds(time_separator) else 0
  date.at(try time.TimeOfDay.of(hour, minute, second))
}

type Reader { rest: [u8] }

fn Reader.number(edit self, size: Size) -> Int? {
  number = try (try @rest.slice(0, size)).parse_digits(10)
  @rest = @rest[size..]
  Int.of(number)
}

// Returns none if what follows the minutes is something else, such as a counter. Without
// separators, as in 080159123, more digits may follow.
fn Reader.seconds(edit self, separator: u8?) -> Int? {
  if @separator() != separator { return none }
  if separator is not none and @rest.skip(0, digits) != 2 { return none }
  second = try @number(2)
  if second < 60 { second } else { none }
}

// Reads one byte, unless it's a digit.
fn Reader.separator(edit self) -> u8? {
  byte = try @rest.first()
  if byte.is_digit() { return none }
  @rest = @rest[1..]
  byte
}
