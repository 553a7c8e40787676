import file_details
import system { FakeDisk, FileTime }
import ./helpers { default_plan, span }

with Fs, Disk, FileInfo, FileControl = FakeDisk.new()

fn save(name: Str, text: Str) { Fs.files["feed/{name}"] = copy text.bytes }

fn read_feed(plan: Plan) -> Feed {
  var catalog = Catalog.new()
  read(io.Folder.open_to_read("feed"), "feed", plan, edit catalog)
}

fn outcomes(feed: Feed) -> List<Outcome> { feed.slots.map(slot => slot.outcome) }

fn unmasked_in(feed: Feed) -> List<Text> { feed.warnings.map(warning => warning.unmasked) }

test "files are compared without their masked fields, in order of time" {
  save("z_20270109_0800", "n=1 t=5")
  save("y_20270109_0801", "n=2 t=6")
  save("x_20270109_0802", "n=3 t=5")
  feed = read_feed(Plan { ..default_plan(), masks: [:field("n")] })
  expect feed.series() == [some(Reading(0)), some(Reading(1)), some(Reading(0))]
  expect feed.slots[0].name == "z_20270109_0800"
}

test "each file that can't be judged has its reason" {
  save("20270109_0800", "")
  save("20270109_0801", "t=5")
  save("20270109_0802", "n=1 t=5")
  save("20270109_0803/inner", "n=1 t=5")
  save("20270109_0806", "n=1 t=5")
  writer = io.open_to_write("feed/20270109_0806")
  file_details.chmod("feed/20270109_0802", 0)
  expect outcomes(read_feed(Plan { ..default_plan(), masks: [:field("n")] })) == [
    :left_out(:empty),
    :left_out(:lacks("field 'n'")),
    :left_out(:unreadable(:denied)),
    :left_out(:unreadable(:is_folder)),
    :left_out(:missing(2)),
    :left_out(:being_written),
  ]

  writer.close()
}

test "a file that's all masked isn't judged" {
  save("20270109_0800", "565.1\n")
  plan = Plan { ..default_plan(), masks: [:bytes(span(0, 6))] }
  expect outcomes(read_feed(plan)) == [:left_out(:empty)]
}

test "a blank text file isn't judged" {
  save("20270109_0800", " \r\n")
  expect outcomes(read_feed(default_plan())) == [:left_out(:empty)]
}

test "every value of a binary file's reading is judged, and differs from the others" {
  for value in 0..256 {
    Fs.files["feed/{1_800_000_000 + 60 * value}"] = [7, u8(value)]
  }

  feed = read_feed(Plan { ..default_plan(), masks: [:bytes(span(0, 1))] })
  expect outcomes(feed) == List.filled_by(256, value => Outcome.judged(Reading(value)))
}

test "temporary, untimed and unmatched names have no place in the timeline" {
  for name in ["20270109_0800.csv", ".20270109_0800.csv", "notes.csv", "20270109_0800.log"] {
    save(name, "5")
  }

  feed = read_feed(Plan { ..default_plan(), pattern: "*.csv" })
  expect outcomes(feed) == [:judged(Reading(0))]
  expect feed.temporary == [".20270109_0800.csv"] and feed.untimed == ["notes.csv"]
}

test "a fraction is looked for in the first file that's read, and beside another time" {
  save("20270109_0800", "")
  save("20270109_0801", "time=08:01:00,123 sent=08:01:05")
  plan = Plan { ..default_plan(), masks: [:field("time")] }
  expect unmasked_in(read_feed(plan)) == [",123"]
  save("20270109_0802", "time=08:02:00,456 sent=08:02:05")
  expect unmasked_in(read_feed(plan)) == ["08:01:05", ",123"]
  save("20270109_0800", "time=08:00:00,565.1")
  expect unmasked_in(read_feed(plan)) == ["08:01:05"]
}

test "files can be ordered by when they were modified" {
  for (name, seconds) in [("9", 0), ("10", 60), ("11", 180)] {
    save(name, "5")
    modified = FileTime.from_seconds(seconds)
    file_details.set_times("feed/{name}", modified, modified)
  }

  save("old/8", "5")
  feed = read_feed(Plan { ..default_plan(), time_source: :modified })
  expect feed.slots.map(slot => slot.name) == ["9", "10", "", "11"]
  expect feed.untimed == ["old"]
}

test "each file keeps its own contents, across chunks and batches" {
  count = batch_size + chunk_size + 1
  for minute in 0..count { save("{1_800_000_000 + 60 * minute}", "{minute % 101}") }
  feed = read_feed(default_plan())
  expect feed.slots.map(slot => (slot.name, slot.reading())) == List.filled_by(count, minute => {
    ("{1_800_000_000 + 60 * minute}", some(Reading(minute % 101)))
  })
}

test "files that the system couldn't say had no writer are judged, and counted" {
  save("20270109_0800", "5")
  save("20270109_0801", "6")
  FileInfo.has_writer_in.answer_next(:unknown)
  feed = read_feed(default_plan())
  expect outcomes(feed) == [:judged(Reading(0)), :judged(Reading(1))]
  expect feed.writer_unknown == 1
}

test "with a baseline, the last 1,440 files before a time are read too, however old" {
  count = each(1_439, 1_440, 1_441, 1_500)
  for at in 0..count + 3 { save("{1_800_000_000 + 600 * at}", "{at}") }
  since = Moment.from_seconds(1_800_000_000 + 600 * count)
  plan = Plan { ..default_plan(), since, until: since + 20m, interval: 10m }
  expect read_feed(plan).slots.size == 2

  baseline = Baseline { normal_hold: 1, hold_limit: 3, short_replays: false }
  slots = read_feed(Plan { ..plan, baseline }).slots
  expect slots.size == min(count, 1_440) + 2 and slots.last()?.time == since + 10m
}

test "the feed went on if only the survey's end leaves a later file out" {
  (name, counts) = each(
    ("20270109_0805.csv", true),
    ("20270109_0900.csv/inner", true),
    ("20270109_0805.log", false),
    (".20270109_0805.csv", false),
    ("notes.csv", false),
  )
  save("20270109_0800.csv", "5")
  save(name, "")
  feed =
    read_feed(Plan { ..default_plan(), pattern: "*.csv", until: times.parse("2027-01-09 08:05") })
  expect outcomes(feed)[1..] == if counts { [Outcome.left_out(:missing(4))][..] } else { [] }
}

test "the earliest file after the survey's end counts, and is never read" {
  for name in ["a_20270109_0900", "b_20270109_080110", "c_20270109_0930"] { save(name, "6") }
  save("20270109_0800", "5")
  feed = read_feed(Plan { ..default_plan(), until: times.parse("2027-01-09 08:01:05") })
  expect outcomes(feed) == [:judged(Reading(0))]
  expect FileInfo.has_writer_in.calls.size == 1 and feed.sample == masks.apply([], "5")
}

test "a file after the survey's end doesn't crowd the last one" {
  for name in ["20270109_080050", "20270109_080100"] { save(name, "5") }
  expect outcomes(read_feed(Plan { ..default_plan(), until: times.parse("2027-01-09 08:01") }))
    == [:judged(Reading(0))]
}
