// Splits a file into lines.
import ./readings { Span }

pub const endings = ascii_set("\r\n")

pub spec fn is_line(file: [u8], start: Int, end: Int) -> Bool {
  0 <= start <= end <= file.size
    and starts_line(file, start)
    and is_in_one_line(file, start, end)
    and ends_line(file, end)
}

pub spec fn starts_line(file: [u8], at: Int) -> Bool {
  at == 0
    or file.get(at - 1) is some('\r' | '\n')
    or (at == 3 and file.starts_with([0xef, 0xbb, 0xbf]))
}

pub spec fn ends_line(file: [u8], at: Int) -> Bool {
  at == file.size or file.get(at) is some('\r' | '\n')
}

pub spec fn is_in_one_line(file: [u8], start: Int, end: Int) -> Bool {
  every at in start..end { file.get(at) is not some('\r' | '\n') }
}

// Returns each line without its ending, which is LF, CR LF or CR, and without a byte-order mark.
pub fn lines_of(file: [u8]) -> List<Span> {
  claim every line in result { is_line(file, line.start, line.end) }

  var lines = List<Span>(), start = if file.starts_with([0xef, 0xbb, 0xbf]) { 3 } else { 0 }
  while start < file.size {
    invariant start >= file.size or starts_line(file, start)

    end = start + (file[start..].find_in(endings) else file.size - start)
    lines.push(Span { start, end })
    start = file.skip(end, endings)
  }

  lines
}
