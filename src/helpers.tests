// The default options, short ways to write a series in a test, and simulated sensors.
import cli
import math { tau }
import random
import system { FakeEnv }
import ./feeds { Feed, Plan }
import ./options { Options }
import ./readings { Reading, Span }
import ./survey { Rules }
import ./timeline { Slot }

// These come from a real command line, so the tests follow its defaults. But a test's files are all
// new, so they aren't left to settle.
fn default_options() -> Options {
  with Env = FakeEnv { arguments: ["--settle", "0s", "feed"], trusts_arguments: true } {
    cli.given<Options>()
  }
}

pub fn default_plan() -> Plan {
  given = default_options()
  given.plan(given.layout(), none)
}

pub fn default_rules() -> Rules { default_options().rules(default_plan().interval) }

// Each letter is a reading, and a dot is a file that wasn't judged.
pub fn series_of(letters: Str) -> List<Reading?> {
  letters.bytes.map(letter => if letter == '.' { none } else { some(Reading(Int(letter))) })
}

// Each file is named after its position, and is saved that many minutes after `start`.
pub fn feed_of(series: [Reading?], start: Moment = Moment.epoch()) -> Feed {
  slots = List.filled_by(series.size, at => Slot {
    time: start + at * 1m,
    name: "{at}",
    outcome: if series[at] is some(reading) { :judged(reading) } else { :left_out(:empty) },
  })

  Feed { folder: "feed", slots }
}

// With so few, a generated series often repeats itself.
pub table Letter | text: Str {
  a              | "a"
  b              | "b"
  c              | "c"
  gap            | "."
}

pub fn spell(letters: [Letter]) -> Text { letters.map(letter => letter.text).join("") }

pub fn span(start: Size, end: Size) -> Span { Span { start, end } }

// Healthy sensors on a tank whose temperature swings each day. All figures are in degrees.
pub table Instrument | step: F64 | noise: F64 | swing: F64 {
  precise            | 0.000_01  | 0.5        | 10.0
  fine               | 0.01      | 0.3        | 10.0
  noisy              | 0.1       | 0.3        | 10.0
  quiet              | 0.1       | 0.02       | 10.0
  coarse             | 1.0       | 0.2        | 20.0
  dithering          | 0.5       | 0.2        | 0.0
  steady             | 0.5       | 0.12       | 0.0
}

// Returns a reading for each minute. Two seeds give two sensors side by side on the same tank.
pub fn Instrument.run(self, minutes: Size, seed: u64) -> List<Reading?> {
  var rng = random.new(seed), series = List<Reading?>()
  for minute in 0..minutes {
    error = 2.0 * @noise * (rng.float() + rng.float() + rng.float() - 1.5)
    degrees = 500.0 + @swing * (tau * F64(minute) / 1440.0).sin() + error
    series.push(Reading((degrees / @step).round().to_int() else panic("it's a temperature")))
  }

  series
}
