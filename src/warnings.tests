import ./masks { apply, without_time }

test "a time of day that changes from file to file is noticed" {
  first = apply([], "calibrated=06:30 at=2027-01-09T08:00:00Z")
  expect unmasked_time(first, apply([], "calibrated=06:30 at=2027-01-09T08:01:00Z")) == "08:00:00"
  expect unmasked_time(first, first) is none
}

// Some of these are part of others, and with so few, a generated file often has one twice.
table ClockTime | text: Str {
  short         | "8:00"
  minutes       | "08:00"
  seconds       | "08:00:00"
  later         | "08:01:00"
  fraction      | "08:01:00.5"
}

fn contents_with(times: [ClockTime], counter: u8) -> Contents {
  lines = times.map(time => "at={time.text}\n")
  apply([:field("n")], "n={counter} 9:{(counter % 60).zero_pad(2)}\n{lines.join("")}t={counter}")
}

test "the first place where two files' unmasked times differ is noticed" (
  shared: List<ClockTime>,
  first: List<ClockTime>,
  second: List<ClockTime>,
) {
  // What the two files begin with alike is all in `shared`.
  if first.first() == second.first() and not first.is_empty() { return }
  noticed = unmasked_time(contents_with(shared + first, 1), contents_with(shared + second, 2))
  expect noticed == (first.first() else second.first())?.text
}

test "the cells on both sides of a masked one don't run together into a time, or out of one" {
  declared: List<Mask> = [:column(:numbered(2), :space)]
  unmasked = unmasked_time(apply(declared, "08:00 7 565.1"), apply(declared, "08:01 8 565.1"))
  expect unmasked == "08:00"
  expect unmasked_time(apply(declared, "06:30:00 7 565.1"), apply(declared, "06:30:00 8 565.2"))
    is none
  expect unmasked_time(apply(declared, "T1: 7 29.5"), apply(declared, "T1: 8 29.6")) is none
}

type Degrees = Int where 100 <= it <= 9_999

test "a reading of three digits or more is compared, and draws no warning" (
  channel: u8,
  degrees: Degrees,
) {
  declared: List<Mask> = [:field("n")]
  (before, after) = (each("n=7 ", "n=7 T", "n=7\n"), each("", ".5", ",125"))
  file = "{before}{channel}:{degrees}{after}"
  (contents, next) =
    (apply(declared, file), apply(declared, "{before}{channel}:{degrees + 1}{after}"))
  expect contents != next
  expect unmasked_time(contents, next) is none and unmasked_fraction(declared, file) is none
}

type Hour = Int where 0 <= it < 24
type Minute = Int where 0 <= it < 60

test "every time of day is masked after a date, and noticed if it isn't" (
  hour: Hour,
  minute: Minute,
) {
  time = "{hour.zero_pad(each(1, 2))}:{minute.zero_pad(2)}{each("", ":00", ":00.250", ".5")}"
  after = each("", "\n565.1", ",565.1", "Z")
  expect without_time("time=2027-01-09 {time}{after}") == "time=#{after}"
  expect unmasked_time(apply([], "at=2027-01-09 {time}{after}"), apply([], "at=")) == time
}

fn fraction_in(file: Str) -> Text? { unmasked_fraction([:field("time")], file) }

test fraction_in {
  "time=2027-01-09 08:00:00,123\ntemp=565.1" => ",123"
  "time: 2027-01-09T08:00:00,123456 565.1"   => ",123456"
  "time=8:00,123,565.1"                      => ",123"
  "time=08:00:00,565.1\ntime=08:00:30,123\ntime=08:00:45,456" => ",123"
  "time=08:00:00,12"                         => none
  "time=08:00:00,565.1"                      => none
  "time=08:00:00,1565.1"                     => none
  "time=08:00:00, 123"                       => none
  "time=08:00:00 ,123"                       => none
  "time=08:00:00;123"                        => none
  "time=08:00:00Z,123"                       => none
  "time=08:00:00+01:00,123"                  => none
  "time=1799481600,123"                      => none
  `time="08:00:00",123`                      => none
  `time="08:00:00,123"`                      => none
  "time=1 calibrated=06:30:00,123"           => none
}

test "a fraction is only noticed after a field, and only if no other mask hides it" {
  expect unmasked_fraction([:column(:numbered(1), :comma)], "08:00:00,123") is none
  other = each(Mask.line("time"), :column(:numbered(2), :comma))
  expect unmasked_fraction([:field("time"), other], "time=08:00:00,123\n565.1") is none
}
