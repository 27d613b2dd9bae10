// Reads the command line that the report names a process by.
import ./processes { Pid, Processes }

// A chain of wrappers, as in `setsid nohup cached`, can be in an exec at several reads in a row.
const max_reads = 10

// Returns an empty text if the command line can't be read, or stays blank.
pub fn of(pid: Pid) -> Text { read_up_to(pid, max_reads) }

// This doesn't try again if it's blank.
pub fn at_first_read(pid: Pid) -> Text { read_up_to(pid, 1) }

fn read_up_to(pid: Pid, reads: Int) -> Text {
  for _ in 0..reads {
    match Processes.command_line(pid) {
      :ok(line) => return line.text()
      :blank => {}
      else => break
    }
  }

  ""
}
