fn file_at(seconds: Int) -> Slot {
  Slot { time: Moment.from_seconds(seconds), name: "f", outcome: :judged(Reading(1)) }
}

// Shows a judged file as f, a crowded one as c, and missing ones by their number.
fn layout(seconds: [Int]) -> Text {
  marks = lay_out(seconds.map(second => file_at(second)), none, 1m).map(slot => match slot.outcome {
    :judged(_) => "f"
    :left_out(:crowded) => "c"
    :left_out(_) => "{slot.count()}"
  })

  marks.join(" ")
}

test layout {
  []                    => ""
  [0, 60, 120]          => "f f f"
  [0, 89, 119]          => "f f f"
  [0, 90]               => "f 1 f"
  [0, 60, 301, 359]     => "f f 3 f f"
  [0, 60, 60, 120]      => "f c c f"
  [0, 60, 89, 118, 180] => "f c c c f"
  [0, 32_000_000_040]   => "f 533333333 f"
}

test "a clock that drifts or jitters loses no files" {
  seconds = List.filled_by(500, at => at * 61 + at % 3 * 10)
  expect layout(seconds) == List.filled(500, "f").join(" ")
}

test "a run of missing files has the time when its first was due" {
  expect lay_out([file_at(0), file_at(600)], none, 1m)[1].time == Moment.from_seconds(60)
}

test "a file that's being written stays so beside a crowded one" {
  slots = lay_out([Slot { ..file_at(0), outcome: :left_out(:being_written) }, file_at(0)], none, 1m)
  expect slots.map(slot => slot.outcome) == [:left_out(:being_written), :left_out(:crowded)]
}

// Returns how many files are missing after one at 0 s, in a survey that's cut off.
fn missing_at_end(until: Int, next_file: Int) -> Int {
  cutoff = Cutoff { until: Moment.from_seconds(until), next_file: Moment.from_seconds(next_file) }
  lay_out([file_at(0)], cutoff, 1m)[1..].sum(slot => slot.count())
}

test missing_at_end {
  1, 1                  => 0
  60, 600               => 0
  61, 600               => 1
  89, 89                => 0
  90, 90                => 1
  3_600, 3_600          => 59
  3_600, 32_000_000_000 => 59
  3_601, 3_629          => 59
  3_601, 3_630          => 60
}
