// Short ways to write a series in a test.
import ./readings { Reading, Span }

// Each letter is a reading, and a dot is a file that wasn't judged.
pub fn series_of(letters: Str) -> List<Reading?> {
  letters.bytes.map(letter => if letter == '.' { none } else { some(Reading(Int(letter))) })
}

// With so few, a generated series often repeats itself.
pub table Letter | text: Str {
  a              | "a"
  b              | "b"
  c              | "c"
  gap            | "."
}

pub fn spell(letters: [Letter]) -> Text { letters.map(letter => letter.text).join("") }

pub fn span(start: Size, end: Size) -> Span { Span { start, end } }
