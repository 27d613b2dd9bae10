// The file that --report names. It appears whole or not at all.
import io

type Rehearsal {}

// Removes an old report, and fails unless a new one could be created.
pub fn prepare(path: Path) {
  remove_old(path)

  // This gets as far as the hidden draft, so nothing ever has the report's name.
  io.save_with(path, _ => fail Rehearsal {}) catch Rehearsal {} {}
}

pub fn write(path: Path, contents: Str) {
  // The suite may have put something there. Unlike `save`, `save_new` never follows a link.
  remove_old(path)
  io.save_new(path, contents, wait: 5s) catch e {
    // A sync can fail after the file has its name, and the status in it may then be wrong.
    remove_old(path) catch _ {}
    fail e
  }
}

pub fn explain(error: io.Error) -> Text {
  if error.reason == :not_file { "{error.path}: it isn't a regular file" } else { error.unquoted() }
}

// Fails if something other than a regular file has that name.
fn remove_old(path: Path) {
  claim before io.remove(_, _) {
    last io.stat_no_follow(_) returned some(found) and found.kind == :file
  }

  found = io.stat_no_follow(path) else return
  if found.kind != :file { fail io.error(path, :not_file) }
  io.remove(path)
}
