import system { FakeDisk, FileTime }
import unix { FileInfo }

fn disk_with_file() -> FakeDisk {
  var disk = FakeDisk.new()
  disk.write_file("feed/a", "565.1")
  disk
}

with Fs, Disk, FileInfo, FileControl = disk_with_file()

fn read_a(settled_by: Moment? = none) -> Finished {
  read(io.Folder.open_to_read("feed"), "a", settled_by)
}

test "a file is left out for as long as it's open for writing" {
  writer = io.open_to_write("feed/a")
  expect read_a() fails BeingWritten {}
  writer.close()
  expect read_a() == Finished { bytes: copy "565.1".bytes, was_writer_ruled_out: true }
}

test "a file is left out until it has settled" {
  modified = Moment.from_seconds(1_000)
  file_details.set_times("feed/a", FileTime.of(modified), FileTime.of(modified))
  expect read_a(modified - 1s) fails BeingWritten {}
  expect read_a(modified) succeeds
}

type Change = size | modified | changed

test "a file is left out if its size or either time changes as it's read" {
  now = file_details.metadata_of(io.open("feed/a"))
  earlier = FileTime.of(now.changed.moment() - 1us)
  before = match each(Change.all) {
    :size => Metadata { ..now, size: now.size - 1 }
    :modified => Metadata { ..now, modified: earlier }
    :changed => Metadata { ..now, changed: earlier }
  }

  folder = io.Folder.open_to_read("feed")
  FileInfo.stat_of.answer_next(:ok(now))  // Opening a file takes the first answer.
  FileInfo.stat_of.answer_next(:ok(before))
  expect read(folder, "a", none) fails BeingWritten {}
  expect read(folder, "a", none) succeeds
}

test "it says when the system can't tell whether there's a writer" {
  FileInfo.has_writer_in.answer_next(:unknown)
  expect not read_a().was_writer_ruled_out
}

test "a link isn't followed" {
  file_details.make_symlink("a", "feed/b")
  expect read(io.Folder.open_to_read("feed"), "b", none) fails io.Error { reason: :link, .. }
}

test is_temporary {
  ".20270109_0800.csv.Xa81", "*"     => true
  "20270109_0800.csv.TMP", "*"       => true
  "20270109_0800.csv~", "*"          => true
  "tmp_20270109_0800.csv", "*"       => false
  "20270109_0800.temp", "*"          => true
  "20270109_0800.temp", "*temp"      => true
  "20270109_0800.temp", "*.temp*"    => true
  "20270109_0800.temp", "2027*.temp" => false
  "20270109_0800.TEMP", "*.TEMP"     => false
  ".20270109_0800.temp", "*.temp"    => true
  "20270109_0800.tmp", "*.tmp"       => true
}
