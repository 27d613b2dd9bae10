// The file that --report names. It appears whole or not at all, and other runs may share it.
import file_changes { SaveOptions }
import file_details
import io
import json
import ./report { Record }

type Rehearsal {}

// Removes an old report, and fails unless a new one could be created.
pub fn prepare(path: Path) {
  remove_old(path)

  // This gets as far as the hidden draft, so nothing ever has the report's name.
  io.save_with(path, _ => fail Rehearsal {}) catch Rehearsal {} {}
}

pub fn write(path: Path, contents: Str) {
  // Another run's report only goes by being replaced.
  claim before io.remove(_, _) { is_report returned false }

  // The suite may have put something there.
  _ = has_file(path)
  replace_file(path, contents) catch e {
    // What the suite left mustn't pass for this run's report.
    if read_regular_file(path) is some(found) and not is_report(found) {
      remove_old(path) catch _ {}
    }

    fail e
  }
}

pub fn explain(error: io.Error) -> Text {
  if error.reason == :not_file { "{error.path}: it isn't a regular file" } else { error.unquoted() }
}

// Unlike `io.save`, this never follows a link, and unlike `io.save_new`, it waits for no other run.
fn replace_file(path: Path, contents: Str) {
  options = SaveOptions { mode: 0o666, overwrite: :any_file }
  file_details.with_parent(path, (folder, name) => {
    file_changes.with_uncommitted_file_in(folder, name, options, draft => {
      if Disk.write_at(draft.file, 0, contents) is :failed(reason) { fail io.error(path, reason) }

      // A sync can fail after the file has its name, and it's whole all the same.
      draft.commit() catch e {
        if read_regular_file(path) != contents.bytes { fail e }
      }
    })
  })
}

fn remove_old(path: Path) {
  claim before io.remove(_, _) {
    last io.stat_no_follow(_) returned some(found) and found.kind == :file
  }

  if has_file(path) { io.remove(path) }
}

// Fails if something other than a regular file has that name.
fn has_file(path: Path) -> Bool {
  found = io.stat_no_follow(path) else return false
  if found.kind != :file { fail io.error(path, :not_file) }
  true
}

fn is_report(contents: [u8]) -> Bool {
  contents.utf8() is some(text) and json.try_decode<Record>(text) is not none
}

// Returns none for a link or anything else that isn't a regular file, or if the read fails.
fn read_regular_file(path: Path) -> List<u8>? {
  {
    if has_file(path) { some(io.read(path)) } else { none }
  } catch _ {
    none
  }
}
