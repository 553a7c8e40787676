// Reads a file only if its writer has finished with it.
import file_details
import io
import system
import unix { Metadata }

pub data Finished {
  bytes: List<u8>,
  // Linux only says whether a file has a writer to its owner or to root, and only on a local disk.
  was_writer_ruled_out: Bool,
}

pub data BeingWritten {}

// Returns whether a name is of a kind that writers use until they rename a file into place. A .temp
// file may hold a temperature, and is taken to if the pattern that selects the names ends so too.
pub fn is_temporary(name: Str, pattern: Str) -> Bool {
  lower = name.lower_ascii()
  name.starts_with(".")
    or ["~", ".tmp", ".part", ".partial", ".filepart"].any(ending => lower.ends_with(ending))
    or (lower.ends_with(".temp") and not pattern.lower_ascii().ends_with(".temp"))
}

spec fn is_unchanged(first: Metadata, second: Metadata) -> Bool {
  first.size == second.size
    and first.modified == second.modified
    and first.changed == second.changed
}

// A file that was modified after `settled_by` counts as being written, since a writer may close it
// between two writes. That's asked first, because asking Linux about writers takes a lease on the
// file for an instant, which a live writer could run into.
pub fn read(folder: io.Folder, name: Str, settled_by: Moment?) -> Finished {
  claim if succeeds {
    last io.Folder.is_open_for_writing(path: name) returned answer and answer != true
  }

  claim if succeeds and settled_by is some(limit) {
    last file_details.metadata_of returned metadata and metadata.modified.moment() <= limit
  }

  // The bytes are all of the named file's.
  claim before io.Folder.open(_, path) { path == name }
  claim if succeeds {
    last io.File.read_all(_, most) returned bytes
      and most == system.no_limit
      and bytes == result.bytes
  }

  // The file was looked at before it was read and afterward, and hadn't changed.
  claim before io.File.read_all(_, _) { file_details.metadata_of<io.File> returned _ }
  claim if succeeds {
    after io.File.read_all(_, _) returned _ { file_details.metadata_of<io.File> returned _ }
  }

  claim if succeeds {
    every file_details.metadata_of(_) returned first {
      every file_details.metadata_of(_) returned second { is_unchanged(first, second) }
    }
  }

  // No file is left out as being written without a sign of that.
  claim if fails BeingWritten(_) {
    io.Folder.is_open_for_writing(path: name) returned true
      or io.File.read_all failed _
      or any file_details.metadata_of(_) returned first {
        (settled_by is some(limit) and first.modified.moment() > limit)
          or any file_details.metadata_of(_) returned second { not is_unchanged(first, second) }
      }
  }

  file = folder.open(name)
  before = file_details.metadata_of(file)
  if settled_by is some(limit) and before.modified.moment() > limit { fail BeingWritten {} }
  has_writer = folder.is_open_for_writing(name)
  if has_writer == true { fail BeingWritten {} }

  bytes = file.read_all() catch io.Error { reason: :changed, .. } { fail BeingWritten {} }
  after = file_details.metadata_of(file)
  if (after.size, after.modified, after.changed) != (before.size, before.modified, before.changed) {
    fail BeingWritten {}
  }

  Finished { bytes, was_writer_ruled_out: has_writer is not none }
}
