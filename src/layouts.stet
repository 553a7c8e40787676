// How a sensor saves its files, as the command line or a baseline declares it.
import cli
import ./masks { Column, ColumnNumber, Mask, Name }
import ./readings { Span }
import ./tables { Separator }
import ./timeline { Interval }

pub data Layout {
  every: Every,
  fields: List<Name>,
  columns: List<Name>,
  separator: Separator,
  lines: List<Name>,
  bytes: List<ByteRange>,
}

pub fn Layout.interval(self) -> Interval { @every.interval }

pub fn Layout.masks(self) -> List<Mask> {
  @fields.map(name => Mask.field(name))
    + @columns.map(name => Mask.column(column_called(name), @separator))
    + @lines.map(prefix => Mask.line(prefix))
    + @bytes.map(range => Mask.bytes(range.span))
}

// An interval, written as it would be after --every.
pub data Every { interval: Interval }

data EveryOption { interval: Interval }

EveryOption is cli.Cli { interval as "--every" }

pub Every is Shown, FromText {
  misfit = "must be a length of time that's more than 0s, such as 60s"

  fn text(self) -> Text { "{@interval}" }

  // `time.parse_duration` takes some texts that the command line refuses, such as 1500ns.
  fn read(text: Str) -> Every? {
    option = cli.parse<EveryOption>("frozen", ["--every={text}"]) catch _ { return none }
    Every { interval: option.interval }
  }
}

pub type ByteRange { span: Span } where span.start < span.end

pub ByteRange is Shown, FromText {
  misfit = "must be a range such as 0-7"

  fn text(self) -> Text { "{@span.start}-{@span.end - 1}" }

  fn read(text: Str) -> ByteRange? {
    (before, after) = text.cut('-')
    first = try Size.of(try before.parse_digits(10))
    last = try Size.of(try (try after).parse_digits(10))
    if first > last { return none }
    ByteRange { span: Span { start: first, end: try Size.of(last + 1) } }
  }
}

fn column_called(name: Name) -> Column {
  number = name.to_int() else return :named(name)
  :numbered(ColumnNumber.of(number) else return :named(name))
}
