import file_details
import system { FakeDisk }

with Fs, Disk, FileInfo, FileControl = FakeDisk.new()

test "preparing removes an old report, and leaves nothing" {
  Fs.files["r.json"] = "old".bytes
  prepare("r.json")
  expect io.list_names(".") == []
}

test "a file that can't be created is refused at the start" {
  io.make_folders("/sys/kernel") catch _ {}
  path: Path = each("missing/r.json", "r.json/", "/sys/kernel/r.json", "/dev/r.json")
  expect prepare(path) fails io.Error { .. }
}

test "a link is left alone, and so is what it leads to" {
  Fs.files["notes"] = "keep".bytes
  file_details.make_symlink(each("notes", "nowhere"), "r.json")
  expect prepare("r.json") fails io.Error { reason: :not_file, .. }
  expect write("r.json", "new") fails io.Error { reason: :not_file, .. }
  expect io.list_names(".") == ["notes", "r.json"] and io.read_text("notes") == "keep"
}

test "whichever step fails, there's a whole report or a failure and none" {
  if each(false, true) {
    Fs.failing_changes = [each(0..10)]
  } else {
    Fs.syncs_before_failure = each(0..4)
  }

  write("r.json", "new") catch _ {
    expect not io.exists("r.json")
    return
  }

  expect io.read_text("r.json") == "new"
}
