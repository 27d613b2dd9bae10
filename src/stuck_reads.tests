// Reads a /proc in which some files never answer, as those of a process that's stuck don't.
import tasks
import server/scenarios { HostProcess, set_disk_fault, start_command, write_file }
import ./fake_stat { Stat }
import ./linux { Linux }
import ./processes { Processes }

// This is the number that a scene gives its first process.
const reader_pid = 4_000_000

const files: List<Text> = [
  "80/stat", "80/environ", "80/cmdline", "70/stat", "70/environ", "70/cmdline",
]

// Waits for a second, and then prints each of `files` that it can read.
fn read_each_file() -> u8 {
  linux = Linux.open() else return 1
  _ = tasks.sleep(1s)
  with Processes = take linux {
    for pid in [80, 70] {
      if Processes.status(pid) is :running(_) { Console.print("{pid}/stat") }
      if Processes.environment(pid) is :ok(_) { Console.print("{pid}/environ") }
      if Processes.command_line(pid) is :ok(_) { Console.print("{pid}/cmdline") }
    }
  }

  0
}

// Returns just as the reads begin.
fn start_reader(stuck: Str) -> HostProcess {
  for file in files + ["self/stat"] { write_file("/proc/{file}", Stat { pid: reader_pid }.line()) }

  reader = start_command("")
  _ = tasks.sleep(500ms)
  set_disk_fault(:stalled(stuck))
  _ = tasks.sleep(500ms)
  reader
}

test "a file that never answers doesn't hold up the reads of the others" with scenarios {
  stuck = each(files[..3])
  scenarios.run(read_each_file, autostart: false, () => {
    reader = start_reader("/proc/{stuck}")
    expect reader.wait_for_exit(3s) == 0
    expect reader.stdout().trim() == files.filter(file => file != stuck).join("\n")
  })
}

// A scene can't refuse a thread, but this looks the same: no read is answered, not even of our
// stat.
test "if no other thread answers, the files are read without one" with scenarios {
  scenarios.run(read_each_file, autostart: false, () => {
    reader = start_reader("/proc")
    _ = tasks.sleep(1750ms)
    set_disk_fault(:ok)
    expect reader.wait_for_exit(1s) == 0 and reader.stdout().trim() == files.join("\n")
  })
}
