// The real processes, as /proc shows them.
import exec { Exec }
import io
import system
import unix { Process, ProcessControl, SignalKind }
import ./processes { Identity, Pid, Processes, Status }

pub type Linux { group: Int }

// Makes this program the parent of its descendants' orphans.
//
// Returns none unless /proc is mounted and belongs to this program's PID namespace. In any other,
// its numbers would stand for different processes than the ones that we signal.
pub fn Linux.open() -> Linux? {
  own_stat = io.read("/proc/self/stat") catch _ { return none }
  if not own_stat.starts_with("{Process.pid()} (") { return none }
  some(:running(status)) = parse_stat(own_stat) else return none

  // Some emulators refuse this. The marker finds orphans all the same, so the run can go ahead.
  _ = Exec.adopt_orphans()
  Linux { group: status.group }
}

pub Linux is Processes {
  fn own_pid(self) -> Int { Process.pid() }
  fn own_group(self) -> Int { @group }

  fn list(self) -> Processes.list {
    names = io.list_names("/proc") catch _ { return :unreadable }
    :ok(names.filter_map(name => Pid.of(try name.to_int())))
  }

  fn status(self, pid: Pid) -> Processes.status {
    // Doubt never counts as an end. It takes a stat that says so, or a number that's free.
    claim (result == :ended)
      == (parse_stat returned some(:ended) or Process.is_alive(pid) returned false)

    // A read fails in several ways if the process ends meanwhile, so its error settles nothing.
    stat = io.read("/proc/{pid}/stat") catch _ {
      return if Process.is_alive(pid) { :hidden } else { :ended }
    }

    parse_stat(stat) else :hidden
  }

  fn environment(self, pid: Pid) -> Processes.environment {
    entries = read_from_any_thread(pid, "environ") else return :unreadable
    :ok(entries)
  }

  fn command_line(self, pid: Pid) -> Processes.command_line {
    arguments = read_from_any_thread(pid, "cmdline") else return :unreadable
    :ok(arguments.replace("\0", " ").trim().utf8_lossy())
  }

  fn signal(self, process: Identity, kind: SignalKind) -> Processes.signal {
    claim before ProcessControl.signal_exact(pid, start_time, sent_kind) {
      pid == process.pid and start_time == process.start_time and sent_kind == kind
    }

    claim never uses ProcessControl except [ProcessControl.signal_exact]
    claim ProcessControl.signal_exact.calls.size == 1
    claim (result == :sent) == (ProcessControl.signal_exact returned :done)
    claim (result == :ended) == (ProcessControl.signal_exact returned :failed(:missing))

    match ProcessControl.signal_exact(process.pid, process.start_time, kind) {
      :done => :sent
      :failed(:missing) => :ended
      :failed(_) => :refused
    }
  }

  fn reap_orphans(self) -> Bool {
    var found_any = false
    while Exec.reap() is :exited(_, _) | :killed(_, _) { found_any = true }
    found_any
  }
}

// Once a process's main thread has exited, its memory can only be read through the other threads.
fn read_from_any_thread(pid: Pid, file: Str) -> List<u8>? {
  own = read_if_possible("/proc/{pid}/{file}")
  if own is some(bytes) and not bytes.is_empty() { return own }

  threads = io.list_names("/proc/{pid}/task") catch _ { return own }
  for thread in threads {
    if read_if_possible("/proc/{pid}/task/{thread}/{file}") is some(bytes)
        and not bytes.is_empty() {
      return bytes
    }
  }

  own
}

fn read_if_possible(path: Path) -> List<u8>? {
  io.read(path) catch _ { none }
}

// Parses /proc/PID/stat. Its second field is a name in parentheses that may contain anything, so
// the later fields are counted from the last parenthesis.
fn parse_stat(stat: [u8]) -> Processes.status? {
  (_, after_name) = stat.cut_last(')')
  fields = (try after_name).words().list()
  state = try fields.first()
  thread_count = try stat_number(fields, 20)

  // A process whose main thread has exited shows as a zombie, though its other threads run on. If
  // one of those calls exec, it shows for a moment as a zombie with no threads at all.
  if (state == "Z" or state == "X") and thread_count == 1 { return :ended }
  blocked = try u64.of(try stat_number(fields, 32))
  caught = try u64.of(try stat_number(fields, 34))
  :running(Status {
    start_time: try stat_number(fields, 22),
    parent: try stat_number(fields, 4),
    group: try stat_number(fields, 5),
    handled_signals: blocked | caught,
  })
}

// `position` is the field's number in proc(5), where the first field after the name is 3.
fn stat_number(fields: [[u8]], position: u8) -> Int? {
  (try fields.get(Int(position) - 3)).to_int()
}
