// Takes the declared timestamp and counter fields out of a file's contents.
//
// A mask that hides too much makes a healthy feed look frozen, so each one stops at the first byte
// that might belong to something else.
part mask_terms

import ./lines { endings, is_in_one_line, is_line, lines_of }
import ./readings { Span }
import ./tables { Separator, Shifted, is_cell }

pub type Name = Text where not it.is_blank(), "can't be blank"

// A heading, or a number that counts from 1.
pub type Column = named(Name) | numbered(ColumnNumber)
pub type ColumnNumber = Int where it >= 1

pub type Mask =
  | field(Name)  // the value in name=value, name: value, "name": value or <name>value</name>
  | line(Name)   // the rest of each line that begins with this
  | bytes(Span)
  | column(Column, Separator)

// What's left of a file. `cuts` has the positions in `kept` where something was taken out, so that
// two files are equal only if their fields were in the same places.
pub data Contents { kept: List<u8>, cuts: List<Size> }

// A declared field isn't in the file. Comparing such a file anyway would hide a freeze, if the
// field's name was mistyped, or judge a file that was cut short.
pub data Lacks { field: Text }

const padding = ascii_set(" \t")
const name_bytes = ascii_set_where(c => c is 'a'..='z' | 'A'..='Z' | '0'..='9' | '_' | '-' | '.')
pub const clock_bytes = ascii_set("0123456789:.")

const value_bytes =
  ascii_set_where(c => c is 'a'..='z' | 'A'..='Z' | '0'..='9' | '_' | '-' | '.' | ':' | '+' | '/')

pub fn apply(masks: [Mask], file: [u8]) -> Contents {
  // Each byte is kept unless it's in a declared field, and each mask found its field.
  spec fields = locate(masks, file)
  claim if succeeds { is_cut_from(result, file, fields) }
  claim if succeeds {
    every span in fields {
      any mask in masks { is_field_of(mask, file, span) }
    }
  }

  claim if succeeds {
    every mask in masks {
      any span in fields { is_field_of(mask, file, span) }
    }
  }

  claim if masks.is_empty() { succeeds and result.kept == file }

  cut_out(file, locate(masks, file))
}

// Returns where the declared fields are, in order of their starts.
pub fn locate(masks: [Mask], file: [u8]) -> List<Span> {
  claim if succeeds {
    every mask in masks {
      any span in result { is_field_of(mask, file, span) }
    }
  }

  claim if succeeds {
    every span in result {
      any mask in masks { is_field_of(mask, file, span) }
    }
  }

  claim if succeeds {
    every later in 0..result.size {
      every at in 0..later { result[at].start <= result[later].start }
    }
  }

  var hidden = List<Span>()
  for mask in masks {
    count_before = hidden.size
    match mask {
      :field(name) => find_fields(file, name, edit hidden)
      :line(prefix) => find_lines(file, prefix, edit hidden)
      :bytes(span) => if span.end <= file.size { hidden.push(span) }
      :column(column, separator) => find_column(file, column, separator, edit hidden)
    }

    if hidden.size == count_before { fail Lacks { field: mask.description() } }
  }

  hidden.sort_by(span => span.start)
  hidden
}

fn Mask.description(self) -> Text {
  match self {
    :field(name) => "field '{name}'"
    :line(prefix) => "line that begins with '{prefix}'"
    :bytes(span) => "byte {span.end - 1}"
    :column(:named(heading), _) => "value in column '{heading}'"
    :column(:numbered(number), _) => "value in column {number}"
  }
}

// The spans are in order of their starts, and may overlap.
fn cut_out(file: [u8], hidden: [Span]) -> Contents {
  proved require every span in hidden { span.end <= file.size }
  proved require every later in 0..hidden.size {
    every at in 0..later { hidden[at].start <= hidden[later].start }
  }

  claim is_cut_from(result, file, hidden)

  var kept = List<u8>(), cuts = List<Size>(), at = 0
  for index, span in hidden {
    invariant if cuts.last() is some(last) { last <= kept.size }
    invariant at <= file.size and kept == bytes_outside(file, hidden, at)
    invariant every done in 0..index { hidden[done].end <= at }
    invariant if index == 0 {
      at == 0
    } else {
      every byte in hidden[index - 1].start..at { is_hidden(hidden, byte) }
    }

    proof if span.start > at {
      keeps_run(file, hidden, at, span.start)
    } else {
      drops_run(file, hidden, span.start, at)
    }

    proof drops_run(file, hidden, span.start, max(at, span.end))
    if span.start > at { kept.extend(file[at..span.start]) }
    if cuts.last() != kept.size { cuts.push(kept.size) }
    at = max(at, span.end)
  }

  proof keeps_run(file, hidden, at, file.size)
  kept.extend(file[at..])
  Contents { kept, cuts }
}

pub fn find_fields(file: [u8], name: Str, edit hidden: List<Span>) {
  claim (old hidden).is_prefix_of(hidden)
  claim every span in hidden[(old hidden).size..] {
    span.end <= file.size and is_value_of(name, file, span)
  }

  var at = 0
  while file[at..].find_bytes(name) is some(offset) {
    start = at + offset
    at = start + name.size
    if value_after(file, Span { start, end: at }) is some(value) {
      hidden.push(value)
      at = value.end
    }
  }
}

// Returns the value that follows a name, with its padding, or none if the name isn't a field's.
fn value_after(file: [u8], name: Span) -> Span? {
  claim if result is some(value) {
    value.end <= file.size and is_value_of(file[name.start..name.end], file, value)
  }

  before = file.get(name.start - 1) else '\n'
  after = try file.get(name.end)
  if name_bytes.has(before) { return none }
  if before == '<' and after == '>' {
    start = name.end + 1
    end = start + try file[start..].find('<')
    if not starts_with_end_tag(file[end..], file[name.start..name.end]) { return none }
    return Span { start, end }
  }

  sign =
    file.skip(if is_quote(before) and after == before { name.end + 1 } else { name.end }, padding)
  if file.get(sign) is not some('=' | ':') { return none }
  end = try end_of_value(file, file.skip(sign + 1, padding))
  Span { start: sign + 1, end: file.skip(end, padding) }
}

fn starts_with_end_tag(text: [u8], name: [u8]) -> Bool {
  claim if result { appears_at(text, "</", 0) and appears_at(text, name, 2) }

  rest = text.strip_prefix("</")?.strip_prefix(name) else return false
  rest.trim_start().starts_with(">")
}

fn is_quote(byte: u8) -> Bool { byte is '"' | '\'' }

// A value is a quoted text, or one word, or a word and a time of day, as in 2027-01-09 08:00:00.
fn end_of_value(file: [u8], start: Size) -> Size? {
  claim if result is some(end) { start < end <= file.size and is_value(file, start, end) }

  if is_quote(try file.get(start)) { return end_of_quoted(file, start) }
  end = file.skip(start, value_bytes)
  if end == start { return none }
  if file.get(end) == ' ' and starts_with_time_of_day(file[end + 1..]) {
    return file.skip(end + 1, clock_bytes)
  }

  end
}

// Returns the position after the closing quote, or none if the line has none.
fn end_of_quoted(file: [u8], start: Size) -> Size? {
  require start < file.size and is_quote(file[start])
  claim if result is some(end) { end <= file.size and is_quoted(file, start, end) }

  var at = start + 1, is_escaped = false
  while file.get(at) is some(byte) and not endings.has(byte) {
    if byte == file[start] and not is_escaped { return at + 1 }
    is_escaped = byte == '\\' and not is_escaped
    at += 1
  }

  none
}

// With a third digit after the colon, as in 1:565.00, it's a channel and its reading.
pub fn starts_with_time_of_day(text: [u8]) -> Bool {
  after_minutes = match text {
    ['0'..='9', ':', '0'..='5', '0'..='9', ..] => text.get(4)
    ['0'..='2', '0'..='9', ':', '0'..='5', '0'..='9', ..] => text.get(5)
    else => return false
  }

  after_minutes is not some('0'..='9')
}

fn find_lines(file: [u8], prefix: Str, edit hidden: List<Span>) {
  claim (old hidden).is_prefix_of(hidden)
  claim every span in hidden[(old hidden).size..] {
    span.end <= file.size and is_rest_of_line(prefix, file, span)
  }

  for line in lines_of(file) {
    if file[line.start..line.end].starts_with(prefix) {
      hidden.push(Span { start: line.start + prefix.size, end: line.end })
    }
  }
}

fn find_column(file: [u8], column: Column, separator: Separator, edit hidden: List<Span>) {
  claim (old hidden).is_prefix_of(hidden)
  claim every span in hidden[(old hidden).size..] {
    span.end <= file.size and is_padded_cell(separator, file, span)
  }

  match column {
    :numbered(number) =>
      tables.each_cell_at(file, number - 1, separator, cell => hidden.push(with_spaces(file, cell)))
    :named(heading) => tables.each_cell_under(
      file,
      heading,
      separator,
      cell => hidden.push(with_spaces(file, cell)),
    ) catch Shifted(_) {
      fail Lacks { field: "column that lines up with the heading '{heading}'" }
    }
  }
}

// Returns a cell with the spaces on both sides, whose number may go by the width of its value.
fn with_spaces(file: [u8], cell: Span) -> Span {
  Span { start: file[..cell.start].trim_end_chars(" ").size, end: file.skip(cell.end, " ") }
}

// Returns what's kept before, between and after the masked fields.
pub fn Contents.pieces(self) -> List<[u8]> {
  var pieces = List<[u8]>(), at = 0
  for cut in @cuts {
    pieces.push(@kept[at..cut])
    at = cut
  }

  pieces.push(@kept[at..])
  pieces
}

// Returns the contents with a mark in place of each masked field.
pub fn Contents.marked(self, mark: Str) -> List<u8> { @pieces().join(mark.bytes) }
