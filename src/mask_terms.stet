// The terms that the claims on masks use. They follow README.md, and share nothing with the code.
part of masks

// The span is one that the mask was declared for, and goes no further.
spec fn is_field_of(mask: Mask, file: [u8], span: Span) -> Bool {
  span.end <= file.size and match mask {
    :field(name) => is_value_of(name, file, span)
    :line(prefix) => is_rest_of_line(prefix, file, span)
    :bytes(declared) => span == declared
    :column(_, separator) => is_padded_cell(separator, file, span)
  }
}

spec fn is_value_of(name: [u8], file: [u8], span: Span) -> Bool {
  is_element(name, file, span)
    or (any at in 0..span.start { is_label(name, file, at, span.start) })
      and is_padded_value(file, span)
}

// It's between <name> and </name, and has no other tag in it.
spec fn is_element(name: [u8], file: [u8], span: Span) -> Bool {
  opening = span.start - name.size - 2
  file.get(opening) == '<'
    and appears_at(file, name, opening + 1)
    and file.get(span.start - 1) == '>'
    and appears_at(file, "</", span.end)
    and appears_at(file, name, span.end + 2)
    and every at in span.start..span.end { file.get(at) != '<' }
}

// The bytes from `start` to `end` are the whole name, any quote and spaces, and then = or :.
spec fn is_label(name: [u8], file: [u8], start: Int, end: Int) -> Bool {
  file.get(start - 1) is not some('a'..='z' | 'A'..='Z' | '0'..='9' | '_' | '-' | '.')
    and appears_at(file, name, start)
    and start + name.size < end
    and (every at in start + name.size..end - 1 { file.get(at) is some('"' | '\'' | ' ' | '\t') })
    and file.get(end - 1) is some('=' | ':')
}

spec fn is_padded_value(file: [u8], span: Span) -> Bool {
  any start in span.start..span.end {
    any end in start + 1..span.end + 1 {
      is_padding(file, span.start, start)
        and is_value(file, start, end)
        and is_padding(file, end, span.end)
    }
  }
}

spec fn is_padding(file: [u8], start: Int, end: Int) -> Bool {
  every at in start..end { file.get(at) is some(' ' | '\t') }
}

spec fn is_value(file: [u8], start: Int, end: Int) -> Bool {
  is_quoted(file, start, end) or is_word(file, start, end) or any space in start..end {
    is_word(file, start, space) and file.get(space) == ' ' and is_clock(file, space + 1, end)
  }
}

// It stays in one line, and ends at the first closing quote that has no backslash before it.
spec fn is_quoted(file: [u8], start: Int, end: Int) -> Bool {
  start + 2 <= end
    and file.get(start) is some('"' | '\'')
    and file.get(end - 1) == file.get(start)
    and is_in_one_line(file, start, end)
    and every at in start + 1..end - 1 {
      file.get(at) != file.get(start) or file.get(at - 1) == '\\'
    }
}

spec fn is_word(file: [u8], start: Int, end: Int) -> Bool {
  start < end and every at in start..end {
    file.get(at) is some('a'..='z' | 'A'..='Z' | '0'..='9' | '_' | '-' | '.' | ':' | '+' | '/')
  }
}

// It has an hour and minutes, and may go on with seconds and their fraction.
spec fn is_clock(file: [u8], start: Int, end: Int) -> Bool {
  (every at in start..end { file.get(at) is some('0'..='9' | ':' | '.') })
    and any colon in start + 1..start + 3 {
      are_digits(file, start, colon)
        and file.get(colon) == ':'
        and are_minutes(file, colon + 1)
        and colon + 3 <= end
    }
}

// The whole number has two digits and is under 60, so it isn't the reading in 1:565.1.
spec fn are_minutes(file: [u8], start: Int) -> Bool {
  file.get(start) is some('0'..='5')
    and are_digits(file, start, start + 2)
    and not are_digits(file, start, start + 3)
}

spec fn are_digits(file: [u8], start: Int, end: Int) -> Bool {
  every at in start..end { file.get(at) is some('0'..='9') }
}

spec fn is_rest_of_line(prefix: [u8], file: [u8], span: Span) -> Bool {
  start = span.start - prefix.size
  is_line(file, start, span.end) and appears_at(file, prefix, start)
}

// It's a cell and the spaces around it, and no space is left beside it to be compared.
spec fn is_padded_cell(separator: Separator, file: [u8], span: Span) -> Bool {
  file.get(span.start - 1) != ' ' and file.get(span.end) != ' ' and any cell: Span {
    is_cell(separator, file, cell)
      and cell.is_within(span)
      and are_spaces(file, span.start, cell.start)
      and are_spaces(file, cell.end, span.end)
  }
}

spec fn are_spaces(file: [u8], start: Int, end: Int) -> Bool {
  every at in start..end { file.get(at) == ' ' }
}

spec fn is_hidden(hidden: [Span], at: Int) -> Bool {
  any span in hidden { span.start <= at < span.end }
}

// The bytes before `end` that are in none of the spans, in order.
spec fn bytes_outside(file: [u8], hidden: [Span], end: Int) -> [u8] {
  if not 0 < end <= file.size { return [] }
  bytes_outside(file, hidden, end - 1)
    + if is_hidden(hidden, end - 1) { [] } else { [file[end - 1]] }
}

// Just the hidden bytes are gone, and there's a cut just where some were.
spec fn is_cut_from(contents: Contents, file: [u8], hidden: [Span]) -> Bool {
  contents.kept == bytes_outside(file, hidden, file.size)
    and (every at in 1..contents.cuts.size { contents.cuts[at - 1] < contents.cuts[at] })
    and (every span in hidden {
      any cut in contents.cuts { cut == bytes_outside(file, hidden, span.start).size }
    })
    and every cut in contents.cuts {
      any span in hidden { cut == bytes_outside(file, hidden, span.start).size }
    }
}

// Lemmas for the proof of `cut_out`.
proof fn keeps_run(file: [u8], hidden: [Span], start: Int, end: Int) {
  require 0 <= start <= end <= file.size, every at in start..end { not is_hidden(hidden, at) }
  claim bytes_outside(file, hidden, end) == bytes_outside(file, hidden, start) + file[start..end]
}

proof fn drops_run(file: [u8], hidden: [Span], start: Int, end: Int) {
  require 0 <= start <= end <= file.size, every at in start..end { is_hidden(hidden, at) }
  claim bytes_outside(file, hidden, end) == bytes_outside(file, hidden, start)
}
