// Words a survey's verdicts for an engineer.
import printf
import ./feeds { Feed }
import ./learning { Lesson }
import ./survey { Ending, Period, Unjudged, Verdict }
import ./timeline { Reason }
import ./times
import ./warnings { Warning }

pub fn text(feed: Feed, verdict: Verdict, shows_sample: Bool) -> Text {
  var lines: List<Text> = ["{feed.folder}: {headline(verdict)}"]
  if verdict.judged > 0 {
    first = times.format(feed.slots[verdict.start].time)
    last = times.format(feed.slots[verdict.end - 1].time)
    lines.push("  Judged {files(verdict.judged)} between {first} and {last}.")
    lines.push("  {if feed.baseline is none { "" } else { "Baseline: " }}{variation(verdict)}")
  }

  for note in notes(feed) { lines.push("  {note}") }
  if shows_sample and feed.sample is some(sample) {
    lines.push("  What's compared of its first file:")
    for line in sample.marked("<masked>").utf8_lossy().lines() {
      lines.push("    | {line.replace("\t", " ")}")
    }
  }

  for period in verdict.periods { lines.append(period_lines(period)) }
  for run in verdict.unjudged { lines.push("  {unjudged_line(run)}") }

  // Names come from other people's machines, and mustn't be able to add a line or move the cursor.
  lines.map(line => "{printf.replace_control_chars(line)}\n").join("")
}

fn files(count: Int) -> Text {
  "{count.with_commas()} {if count == 1 { "file" } else { "files" }}"
}

fn headline(verdict: Verdict) -> Text {
  if verdict.judged == 0 { return "no file could be judged" }
  if verdict.periods.is_empty() { return "no repetition in the files that were judged" }
  "{verdict.periods.size.with_noun("period", "periods")} not to trust"
}

fn variation(verdict: Verdict) -> Text {
  normal = if verdict.normal_hold is some(hold) {
    "A reading normally lasts for up to {files(hold)}."
  } else {
    "It changed too seldom to learn what's normal."
  }

  "{normal} More than {verdict.stuck_limit.with_commas()} alike count as stuck."
}

pub fn notes(feed: Feed) -> List<Text> {
  // The exit code goes by the feed's warnings, so no other note may look like one.
  claim if feed.warnings.is_empty() {
    every note in result { not note.starts_with("WARNING") }
  }

  var notes = List<Text>()
  for warning in feed.warnings { notes.push(warning_text(warning)) }
  if feed.untimed.first() is some(name) {
    notes.push("Ignored {names(feed.untimed.size)} with no time, such as {name}.")
  }

  if feed.temporary.first() is some(name) {
    notes.push("Ignored {names(feed.temporary.size)} of hidden or temporary files, such as {name}.")
  }

  if feed.writer_unknown > 0 {
    notes.push("The system couldn't say whether a writer had {files(feed.writer_unknown)} open.")
  }

  notes
}

pub fn warning_text(warning: Warning) -> Text {
  "WARNING: {warning.unmasked} isn't masked. If it's a timestamp, a freeze would go unseen."
}

// Returns why a folder gets no line in a baseline, or none if it gets one.
pub fn refusal(feed: Feed, lesson: Lesson) -> Text? {
  why: Text = match lesson {
    :learned(_) => return none
    :repeats(period) => {
      (first, last) = (times.format(period.first.time), times.format(period.last.time))
      "its first period not to trust is {first} to {last}: {explanation(period)}"
    }
    :warned(warning) => warning_text(warning)
    :changed_too_seldom => "it changed too seldom to learn what's normal"
  }

  "no line for {feed.folder}: {why}"
}

fn names(count: Int) -> Text { count.with_noun("name", "names") }

fn period_lines(period: Period) -> List<Text> {
  last_fresh = if period.last_fresh is some(file) {
    "{file.name} at {times.format(file.time)}"
  } else {
    "none among the files surveyed"
  }

  [
    "  DON'T TRUST {times.format(period.first.time)} to {times.format(period.last.time)}",
    "    why:        {explanation(period)}",
    "    files:      {period.first.name} to {period.last.name} ({files(period.span.size())})",
    "    last fresh: {last_fresh}",
    "    ends:       {ending_text(period.ending)}",
  ]
}

fn explanation(period: Period) -> Text {
  match period.cause {
    :stuck => "stuck on one reading"
    :cycle(length) => "going round a cycle of {files(length)}"
    :replay(source) => "old contents again, from {source.name} at {times.format(source.time)}"
    :twin(folder, first) =>
      "the same data as {folder}, {timing(period.first.time - first.time)}, from its {first.name}"
  }
}

fn timing(delay: Duration) -> Text {
  if delay == 0s { return "at the same time" }
  "{delay.abs()} {if delay > 0s { "later" } else { "earlier" }} than there"
}

table ending_text(ending: Ending) -> Str {
  :changed => "when the next file breaks the pattern"
  :gap     => "at a file that wasn't judged"
  :ongoing => "not yet, as of the last file that was judged"
}

fn unjudged_line(run: Unjudged) -> Text {
  name = if run.first_name() is some(first) { " ({first})" } else { "" }
  "NOT JUDGED {files(run.count)} from {times.format(run.first.time)}{name}: {reason_text(run.reason)}"
}

pub fn reason_text(reason: Reason) -> Text {
  match reason {
    :missing(_) => "missing"
    :being_written => "still being written"
    :crowded => "less than half an interval from another file (see --every and --match)"
    :empty => "empty, apart from any masked fields"
    :lacks(field) => "has no {field}"
    :unreadable(error) => "can't be read: {error}"
  }
}
