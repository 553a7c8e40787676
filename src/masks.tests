import ./helpers { span }

fn show(masks: [Mask], file: Str) -> Text { apply(masks, file).marked("#").utf8_lossy() }

pub fn without_time(file: Str) -> Text { show([:field("time")], file) }

test without_time {
  "time=2027-01-09T08:00:00Z\ntemp=565.1\n"  => "time=#\ntemp=565.1\n"
  "time: 2027-01-09 08:00:00.25\r\ntemp: 5"  => "time:#\r\ntemp: 5"
  "time =   9  ,temp=5"                      => "time =#,temp=5"
  `{"time": "Sat \"9\" Jan", "temp": 565.1}` => `{"time":#, "temp": 565.1}`
  `[{"time":1,"t":2},{"time":3,"t":4}]`      => `[{"time":#,"t":2},{"time":#,"t":4}]`
  `time="C:\\" t="5"`                        => `time=#t="5"`
  "<r time='8 am'><time>8:00</time>5</r>"    => "<r time=#><time>#</time>5</r>"
}

test "a field's mask never hides the reading beside it" {
  expect without_time("time=08:00:00 565.1") == "time=#565.1"
  expect without_time("time=08:00 temp=565.1") == "time=#temp=565.1"
  expect without_time("time=9/1/27 8:00 565.1") == "time=#565.1"
  expect without_time("time=8;565.1") == "time=#;565.1"
  expect without_time("time= temp=565.1").contains("565.1")
  expect without_time("uptime=1 time_2=3 time=4") == "uptime=1 time_2=3 time=#"
}

test "a file without a declared field is refused" {
  file = each("", "time", "time=", "Time=1", "time=\ntemp=5", "time=\"8\ntemp=\"5\"", "<time>8")
  expect without_time(file) fails Lacks { field: "field 'time'" }
  expect show([:field("time"), :line("#")], "time=1") fails Lacks {
    field: "line that begins with '#'",
  }

  expect show([:bytes(span(0, 4))], "abc") fails Lacks { field: "byte 3" }
}

test "a quoted value never runs on into the next line" {
  ending = each("\n", "\r", "\r\n", "\\\n", "\\\r")
  expect without_time("time=\"8{ending}temp=565.1 unit=\"C\"") fails Lacks { .. }
}

test "an element is only a field if its own end tag follows its value" {
  file = each(
    "# <temp> <time>\n565.1 08:00\n<end>",
    "<time>08:00 565.1<br>",
    "<time><![CDATA[08:00]]></time>",
    "<time>8</timer>",
  )
  expect without_time(file) fails Lacks { .. }
  expect without_time("<r><time>\n  8\n</time >5</r>") == "<r><time>#</time >5</r>"
}

test "a line's mask hides the rest of each line that begins with its text" {
  expect show([:line("At")], "At Sat Jan 9\r\n5 At 6\rAt noon") == "At#\r\n5 At 6\rAt#"
  expect show([:line("At")], "\u{feff}At noon\n5") == "\u{feff}At#\n5"
}

fn without_column(column: Column, separator: Separator, file: Str) -> Text {
  show([:column(column, separator)], file)
}

test without_column {
  :named("time"), :comma, "time,t\n1,5\n22,6\n"          => "time,t\n#,5\n#,6\n"
  :named("time"), :comma, "T1\r\nt, \"time\"\r\n5,1\r\n" => "T1\r\nt, \"time\"\r\n5,#\r\n"
  :named("time"), :semicolon, "\u{feff}time;t\n1;5,1"    => "\u{feff}time;t\n#;5,1"
  :named("n"), :space, "  t   n\n  5   9\n  6  10"       => "  t   n\n  5#\n  6#"
  :numbered(2), :comma, `"a,""b"",c",1,5`                => `"a,""b"",c",#,5`
  :numbered(2), :tab, "5\t\t6\nend"                      => "5\t#\t6\nend"
  :numbered(1), :pipe, `"8|5`                            => "#|5"
}

test "a column needs its heading, a row and the right separator" {
  file = each("time,t\n", "when,t\n1,5\n", "time;t\n1;5\n", "time,t\n1")
  expect without_column(:named("time"), :comma, file) fails Lacks {
    field: "value in column 'time'",
  }

  expect without_column(:numbered(each(1, 3)), :comma, "1;5") fails Lacks { .. }
}

test "a file is refused if its heading doesn't show which column to mask" {
  (separator, file) = each(
    (Separator.space, "# time temp\n1799481660 565.1"),
    (Separator.space, "  ;; time temp\n1799481660 565.1 C"),
    (Separator.space, "saved time today\n# time temp\n1799481660 565.1 C"),
    (Separator.comma, "time,1799481660\ntemp,time\n565.1,1799481660"),
  )
  expect without_column(:named("time"), separator, file) fails Lacks { .. }
}

test "only a mark before headings that spaces separate keeps a table from being judged" {
  (separator, above) = each(
    (Separator.space, "#n time\n1 "),
    (Separator.space, "7 time\n1 "),
    (Separator.space, "Номер time\n1 "),
    (Separator.space, "# Tank one\nn time\n- "),
    (Separator.comma, "#,time\n1,"),
  )
  expect without_column(:named("time"), separator, "{above}22") == "{above.trim_end()}#"
}

test "every column with the heading is masked" {
  expect without_column(:named("time"), :comma, "time,T1,time,T2\n1,5,2,6")
    == "time,T1,time,T2\n#,5,#,6"
}

test "masks may overlap, and none changes what another finds" {
  masks: List<Mask> = [:bytes(span(0, 6)), :column(:named("n"), :comma), :field("at")]
  expect show(masks, "at=1 \nn,t\n7,5") == "#n,t\n#,5"
}

test "a counter may grow a digit" {
  masks: List<Mask> = [:field("seq")]
  expect apply(masks, "seq=  9 t=5") == apply(masks, "seq=1000 t=5")
  expect apply(masks, "seq=9 t=5") != apply(masks, "seq=9 t=5.0")
}

type Position = Int where 0 <= it <= 8

test "just the masked bytes are taken out" (ends: List<(Position, Position)>) {
  spans = ends.map(((a, b)) => span(min(a, b), max(a, b) + 1))
  var expected = ""
  for at, byte in "0123456789".bytes {
    is_hidden = spans.any(hidden => hidden.start <= at < hidden.end)
    if not is_hidden {
      expected.add("{Char(byte)}")
    } else if not expected.ends_with("#") {
      expected.add("#")
    }
  }

  expect show(spans.map(hidden => Mask.bytes(hidden)), "0123456789") == expected
}

// A file with one field of each kind, and a reading on each side of it.
table Layout  | mask: Mask                            | before: Str | after: Str {
  pair        | Mask.field("n")                       | " n = "     | ","
  quoted      | Mask.field("n")                       | ` "n":"`    | `"`
  element     | Mask.field("n")                       | "<n>"       | "</n>"
  line        | Mask.line("n")                        | "\rn"       | "\r\n"
  cell        | Mask.column(:numbered(2), :comma)     | ","         | ","
  quoted_cell | Mask.column(:numbered(2), :semicolon) | `;";`       | `";`
  spaced_cell | Mask.column(:numbered(2), :space)     | "   "       | " "
  named_cell  | Mask.column(:named("n"), :tab)        | "\t"        | "\t"
}

data Row { left: u8, counter: u16, right: u8 }

fn Layout.contents(self, rows: [Row]) -> Contents {
  lines = rows.map(row => "{row.left}{@before}{row.counter}{@after}{row.right} \n")
  apply([@mask], (if self is :named_cell { "t\tn\tu\n" } else { "" }) + lines.join(""))
}

test "every counter in a file is masked, and every reading is compared" (
  layout: Layout,
  rows: [Row; 3],
  counters: [u16; 3],
) {
  recounted = List.filled_by(3, at => Row { ..rows[at], counter: counters[at] })
  expect layout.contents(recounted) == layout.contents(rows)
  for at in 0..3 {
    for row in [
      Row { ..rows[at], left: rows[at].left +% 1 },
      Row { ..rows[at], right: rows[at].right +% 1 },
    ] {
      var changed = copy recounted
      changed[at] = row
      expect layout.contents(changed) != layout.contents(rows)
    }
  }
}

type Spaces = Size where it <= 4
type CellIndex = Size where it < 3
data Padded { before: Spaces, counter: u16, after: Spaces }

// Masks a table that has this cell in one column, and a reading in the others.
fn Padded.in_table(self, index: CellIndex, separator: Separator, column: Column) -> Contents {
  var headings: List<Text> = ["t", "t", "t"], cells: List<Text> = ["565.1", "565.1", "565.1"]
  headings[index] = "n"
  cells[index] = "{" ".repeat(@before)}{@counter}{" ".repeat(@after)}"
  between = "{Char(separator.byte)}"
  apply([:column(column, separator)], "{headings.join(between)}\r\n{cells.join(between)}\r\n")
}

test "the spaces that pad a masked cell never make two files differ" (
  first: Padded,
  second: Padded,
) {
  (index, separator) = (each(0..3), each(Separator.all))
  column = each(Column.named("n"), :numbered(index + 1))
  expect first.in_table(index, separator, column) == second.in_table(index, separator, column)
}

// A line that a logger may put above its table.
table Preamble | cells: List<Text> {
  title        | ["Tank", "one"]
  leading_time | ["time", "noon"]
  later_time   | ["started", "time", "noon"]
}

type Cell = time | reading

// What a logger may put before its headings.
table Mark | text: Str {
  hash     | "#"
  slashes  | "//"
  percent  | "%"
  arrow    | "→"
}

// Where spaces separate the cells, a mark adds one to the headings, and a unit one to a reading.
data Table {
  separator: Separator,
  preamble: Preamble?,
  mark: Mark?,
  has_units: Bool,
  columns: [Cell; 3],
}

fn Table.masked(self, time: u16, readings: [u8; 3]) -> Contents {
  separator = "{Char(@separator.byte)}"
  var file = ""
  if @preamble is some(line) { file.add("{line.cells.join(separator)}\n") }
  if @mark is some(mark) { file.add("{mark.text} ") }
  file.add("n{separator}{@columns.map(cell => cell.name).join(separator)}\n1")
  for at, cell in @columns {
    file.add(if cell is :time { "{separator}{time}" } else { "{separator}{readings[at]}" })
    if cell is :reading and @has_units { file.add(" C") }
  }

  apply([:column(:named("time"), @separator)], file)
}

test "a table is refused, or its times are masked and its readings compared" (
  logged: Table,
  readings: [u8; 3],
) {
  if not logged.columns.has(:time) { return }
  contents = logged.masked(1, readings) catch Lacks(_) {
    expect logged.preamble is some(:leading_time | :later_time)
      or (logged.separator is :space and (logged.mark is not none or logged.has_units))
    return
  }

  expect logged.masked(22, readings) == contents
  for at, cell in logged.columns {
    var changed = readings
    changed[at] = readings[at] +% 1
    expect (logged.masked(1, changed) != contents) == (cell is :reading)
  }
}
