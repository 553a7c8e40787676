// Decides when a folder has a WARNING: its first files seem to have a timestamp that isn't masked.
//
// That would make a frozen feed look fresh. So a warning turns exit code 0 into 3, and its folder
// gets no usable times and no baseline.
import ./masks { Contents, Lacks, Mask, clock_bytes, starts_with_time_of_day }
import ./readings { Span }

// `unmasked` is compared, though it may be part of a timestamp.
pub data Warning { unmasked: Text }

// A file as it was read, and what's compared of it.
pub data Specimen { bytes: List<u8>, contents: Contents }

// How many of a folder's files `find` looks at.
pub const files_checked = 2

const digits = ascii_set("0123456789")

// Takes the first files that were read in a folder.
pub fn find(declared: [Mask], files: [Specimen]) -> List<Warning> {
  var found = List<Warning>()
  if files is [first, second, ..] and unmasked_time(first.contents, second.contents) is some(time) {
    found.push(Warning { unmasked: time })
  }

  if files is [first, ..] and unmasked_fraction(declared, first.bytes) is some(fraction) {
    found.push(Warning { unmasked: fraction })
  }

  found
}

// Returns the first time of day that isn't the same in both contents, or the second's if the first
// has none in its place.
fn unmasked_time(first: Contents, second: Contents) -> Text? {
  (own, others) = (times_of_day(first), times_of_day(second))
  at = own.common_prefix(others).size
  own.get(at) else others.get(at)
}

// Each piece is searched alone, or the cells on both sides of a masked one would run together.
fn times_of_day(contents: Contents) -> List<Text> {
  contents.pieces().flat_map(piece => times_in(piece))
}

fn times_in(text: [u8]) -> List<Text> {
  var times = List<Text>(), at = 0
  while at < text.size {
    if starts_with_time_of_day(text[at..]) {
      end = text.skip(at, clock_bytes)
      times.push(text[at..end].utf8_lossy())
      at = end
    } else {
      at += 1
    }
  }

  times
}

// Returns the first comma and digits that are compared, and directly follow a field's time of day,
// as in 08:00:00,123. They may be its milliseconds, which would make a frozen feed look fresh.
fn unmasked_fraction(declared: [Mask], file: [u8]) -> Text? {
  // Nothing is compared of a file that lacks a field.
  hidden = masks.locate(declared, file) catch Lacks(_) { return none }
  var is_kept = List.filled(file.size, true), values = List<Span>()
  for span in hidden { is_kept[span.start..span.end].fill(false) }
  for mask in declared {
    if mask is :field(name) { masks.find_fields(file, name, edit values) }
  }

  values.sort_by(value => value.start)
  for value in values {
    if file.get(value.end) != ',' or not ends_with_time_of_day(file[value.start..value.end]) {
      continue
    }

    end = file.skip(value.end + 1, digits)
    are_digits_kept = is_kept[value.end + 1..end]
    if are_digits_kept.size >= 3 and are_digits_kept.has(true) and file.get(end) != '.' {
      return file[value.end..end].utf8_lossy()
    }
  }

  none
}

// It's the first time of day that counts, since a later one is a zone's offset, as in +01:00.
fn ends_with_time_of_day(value: [u8]) -> Bool {
  for at in 0..value.size {
    if starts_with_time_of_day(value[at..]) { return value.skip(at, clock_bytes) == value.size }
  }

  false
}
