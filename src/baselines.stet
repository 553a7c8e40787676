// A baseline's file, which has a line of JSON for each sensor.
import format { Flat }
import io
import json { Json }
import system
import ./layouts { Layout }
import ./normal { Baseline }

pub data Line { sensor: Text, layout: Layout, baseline: Baseline }

data Written is Json { sensor: Text, layout: Flat<Layout>, baseline: Flat<Baseline> }

pub fn Line.text(self) -> Text {
  json.encode(Written { sensor: @sensor, layout: Flat(@layout), baseline: Flat(@baseline) }) + "\n"
}

// Lines are numbered from 1.
pub type Problem =
  | unreadable(io.Error)
  | invalid(number: Int, reason: json.Error)
  | repeated(number: Int, sensor: Text)
  | lacks(sensor: Text)
  | intervals_differ(first: Text, second: Text)

pub Problem is Shown {
  fn text(self) -> LogLine {
    match self {
      :unreadable(error) => "--baseline can't be read: {error}"
      :invalid(number, reason) => "line {number} of --baseline: {without_line_number(reason)}"
      :repeated(number, sensor) => "line {number} of --baseline names the sensor {sensor} again"
      :lacks(sensor) => "--baseline has no line for the sensor {sensor}"
      :intervals_differ(first, second) =>
        "--baseline gives the sensors {first} and {second} different intervals"
    }
  }
}

// Each line is read by itself, so the error for an unknown key always says that it's on line 1.
fn without_line_number(error: json.Error) -> LogLine {
  reason = error.reason.unquoted()
  rest = reason.strip_prefix("line 1: ") else return "{error}"
  "{error.path}: {system.unquoted_line(rest)}"
}

// Returns the last part of a folder's path.
pub fn sensor_name(folder: Str) -> Text {
  folder.split('/').filter(part => not part.is_empty()).last() else ""
}

pub data SameSensor { sensor: Text }

pub SameSensor is Shown {
  fn text(self) -> LogLine { "two folders have the sensor name {@sensor}" }
}

// A baseline couldn't tell two sensors with one name apart.
pub fn check_names(sensors: [Text]) {
  for index, sensor in sensors {
    if sensors[..index].has(sensor) { fail SameSensor { sensor } }
  }
}

// Returns each sensor's line, in the order of `sensors`.
pub fn lines_for(sensors: [Text], file: [u8]) -> List<Line> {
  claim if succeeds {
    result.size == sensors.size and every index, line in result {
      line.sensor == sensors[index] and line.layout.interval() == result[0].layout.interval()
    }
  }

  all = parse(file)
  var chosen = List<Line>()
  for sensor in sensors {
    line = all.first_where(line => line.sensor == sensor) else fail Problem.lacks(sensor)
    if chosen.first() is some(first) and first.layout.interval() != line.layout.interval() {
      fail Problem.intervals_differ(first.sensor, sensor)
    }

    chosen.push(line)
  }

  chosen
}

fn parse(file: [u8]) -> List<Line> {
  var lines = List<Line>(), sensors = Set<Text>()
  for index, text in file.split('\n').list() {
    if text.trim().is_empty() { continue }
    Written { sensor, layout, baseline } = json.decode_strict<Written>(text) catch e {
      fail Problem.invalid(index + 1, e)
    }

    if sensors.has(sensor) { fail Problem.repeated(index + 1, sensor) }
    sensors.add(sensor)
    lines.push(Line { sensor, layout: layout.value, baseline: baseline.value })
  }

  lines
}
