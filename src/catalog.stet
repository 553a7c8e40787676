// Gives each distinct content a number, so that the searches can compare numbers and still be
// exact. One catalog serves all the folders of a survey.
import ./masks { Contents }
import ./readings { Reading }

pub type Catalog { pub readonly readings: Map<Contents, Reading> = Map() }
  // Different contents never share a reading.
  claim every first, first_reading in @readings {
    every second, second_reading in @readings {
      (first_reading == second_reading) == (first == second)
    }
  }
  claim every _, reading in @readings { Int(reading) < @readings.size }

pub fn Catalog.new() -> Catalog { Catalog {} }

pub fn Catalog.reading_of(edit self, take contents: Contents) -> Reading {
  claim @readings.get(old contents) == result

  // No contents ever lose their reading, or get another.
  claim every known, reading in old @readings { @readings.get(known) == reading }

  @readings.get_or_insert(contents, Reading(@readings.size))
}

test "contents share a reading only if their bytes and their cuts are the same" {
  var catalog = Catalog.new()
  first = catalog.reading_of(Contents { kept: [1, 2], cuts: [1] })
  expect catalog.reading_of(Contents { kept: [1, 3], cuts: [1] }) != first
  expect catalog.reading_of(Contents { kept: [1, 2], cuts: [0] }) != first
  expect catalog.reading_of(Contents { kept: [1, 2], cuts: [1] }) == first
}
