// Splits a file into a table's rows and cells, and finds a column among them.
import unicode
import ./lines { ends_line, is_in_one_line, is_line, lines_of, starts_line }
import ./readings { Span }

pub table Separator | byte: u8 {
  comma             | ','
  semicolon         | ';'
  tab               | '\t'
  pipe              | '|'
  space             | ' '
}

// The table doesn't line up with its headings, so there's no telling which cells are the column's.
pub data Shifted {}

const around_heading = ascii_set(" \t\"")

// It's one cell of a row, but this doesn't say which.
pub spec fn is_cell(separator: Separator, file: [u8], span: Span) -> Bool {
  follows_one = file.get(span.start - 1) == separator.byte
  precedes_one = file.get(span.end) == separator.byte
  is_in_one_line(file, span.start, span.end)
    and (follows_one or starts_line(file, span.start))
    and (precedes_one or ends_line(file, span.end))
    and (follows_one or precedes_one)
    and has_one_cell(separator, file, span.start, span.end)
}

// Any separator here is one of the leading spaces, or has a quote before it and after it.
spec fn has_one_cell(separator: Separator, file: [u8], start: Int, end: Int) -> Bool {
  every at in start..end {
    if file.get(at) == separator.byte {
      (every space in start..at + 1 { file.get(space) == ' ' })
        or (any opening in start..at { file.get(opening) == '"' })
          and any closing in at + 1..end { file.get(closing) == '"' }
    }
  }
}

// Visits the cell at this index of each row that has one.
pub fn each_cell_at(file: [u8], index: Int, separator: Separator, visit: fn(Span)) {
  for line in lines_of(file) {
    row = row_of(file, line, separator) else continue
    if row.get(index) is some(cell) { visit(cell) }
  }
}

// Visits the cells of each column with this heading, below the first row that has it.
pub fn each_cell_under(file: [u8], heading: Str, separator: Separator, visit: fn(Span)) {
  var headings: Headings? = none
  for line in lines_of(file) {
    row = row_of(file, line, separator) else continue
    if headings is some(above) {
      if not above.lines_up_with(file, row) { fail Shifted {} }
      for index in above.indexes {
        if row.get(index) is some(cell) { visit(cell) }
      }
    } else {
      headings = headings_in(file, row, heading, separator)
    }
  }
}

// A table's row of headings, which has `width` cells, and `heading` in those at `indexes`.
data Headings { heading: Str, separator: Separator, indexes: List<Int>, width: Size }

// Returns none if the row doesn't have the heading.
fn headings_in(file: [u8], row: [Span], heading: Str, separator: Separator) -> Headings? {
  indexes = cells_with(heading, file, row)
  if indexes.is_empty() { return none }
  headings = Headings { heading, separator, indexes, width: row.size }
  if not headings.lines_up_with(file, row) { fail Shifted {} }
  headings
}

// The heading may have been a word above the real table. And with spaces, a blank cell, one of two
// words or a mark before the headings shifts the rest. Either way, the reading could be masked in
// place of the field.
fn Headings.lines_up_with(self, file: [u8], row: [Span]) -> Bool {
  headed = cells_with(@heading, file, row)
  if headed.any(index => not @indexes.has(index)) { return false }
  if @separator is not :space { return true }
  row.size == @width and (headed.is_empty() or not is_mark(file[row[0].start..row[0].end]))
}

// Returns whether a cell has no letter or digit, like the # that begins a comment.
fn is_mark(cell: [u8]) -> Bool {
  not cell.utf8_lossy().chars.any(char => unicode.is_letter(char) or unicode.is_digit(char))
}

// Returns the positions of the cells that hold this heading.
fn cells_with(heading: Str, file: [u8], cells: [Span]) -> List<Int> {
  var indexes = List<Int>()
  for index, cell in cells {
    if file[cell.start..cell.end].trim_chars(around_heading) == heading.bytes {
      indexes.push(index)
    }
  }

  indexes
}

// A line with just one cell isn't a row, or naming the wrong separator would hide whole lines.
fn row_of(file: [u8], line: Span, separator: Separator) -> List<Span>? {
  proved require is_line(file, line.start, line.end)
  claim if result is some(row) {
    every cell in row { cell.end <= file.size and is_cell(separator, file, cell) }
  }

  cells = cells_of(file[..line.end], line.start, separator)
  if cells.size < 2 { none } else { some(cells) }
}

// Splits the line that runs from `start` to the end of `text`. A quoted cell may hold the
// separator, and a run of spaces is one separator.
fn cells_of(text: [u8], start: Size, separator: Separator) -> List<Span> {
  claim every index, cell in result {
    start <= cell.start
      and cell.end <= text.size
      and (if index == 0 {
        cell.start == start
      } else {
        text.get(cell.start - 1) == separator.byte
      })
      and (text.get(cell.end) == separator.byte
        or (cell.end == text.size and index == result.size - 1))
      and has_one_cell(separator, text, cell.start, cell.end)
  }

  var cells = List<Span>(), at = start
  loop {
    invariant start <= at
      and if cells.is_empty() { at == start } else { text.get(at - 1) == separator.byte }

    content = text.skip(at, " ")
    if separator is :space and content == text.size { return cells }
    end = end_of_cell(text, content, separator)
    prove has_one_cell(separator, text, at, end)
    cells.push(Span { start: at, end })
    if end == text.size { return cells }
    at = end + 1
  }
}

fn end_of_cell(text: [u8], start: Size, separator: Separator) -> Size {
  claim start <= result <= text.size
  claim result == text.size or text[result] == separator.byte
  claim every at in start..result {
    if text[at] == separator.byte {
      text[start] == '"' and any closing in at + 1..result { text[closing] == '"' }
    }
  }

  var at = start

  // Inside a quoted cell, "" is a quote, which reads here as one quoted part after another.
  while text.get(at) == '"' and text[at + 1..].find('"') is some(size) {
    invariant at == start
      or (start < at <= text.size and text[start] == '"' and text[at - 1] == '"')

    at += size + 2
  }

  at + text[at..].find_or_end(separator.byte)
}
