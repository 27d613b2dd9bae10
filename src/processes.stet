// What the sweeper can learn about the machine's processes, and do to them.
import unix { SignalKind }

// Process 1 is left out, since it's never a suite's descendant.
pub type Pid = Int where 1 < it

// One process. A number alone won't do, since numbers are reused.
pub data Identity { pid: Pid, start_time: Int }

pub data Status {
  start_time: Int,
  parent: Int = 0,
  group: Int = 0,
  // The signals that it catches or blocks, as a bit for each, starting with signal 1.
  handled_signals: u64 = 0,
  // Those that it ignores, likewise.
  ignored_signals: u64 = 0,
}

pub fn Status.handles(self, signal: SignalKind) -> Bool { has_signal(@handled_signals, signal) }

pub fn has_signal(bits: u64, signal: SignalKind) -> Bool { (bits >> (signal.number - 1)) & 1 == 1 }

// The arguments, as /proc gives them. Each ends with a NUL, unless the process has overwritten
// that.
pub data CommandLine { arguments: List<u8> }

// The command as a person would read it.
pub fn CommandLine.text(self) -> Text { @arguments.replace("\0", " ").trim().utf8_lossy() }

// Reads have a time limit, because one can block on a process that is stuck in the kernel.
pub port Processes {
  own_pid() -> Int
  own_group() -> Int

  // Whether this program was started with the signal ignored, as a script's `&` leaves SIGINT.
  was_ignored_at_start(signal: SignalKind) -> Bool

  list() within 2s -> ok(List<Pid>) | unreadable

  // A zombie has `ended`, since it holds nothing but its number. A `hidden` process exists, but the
  // system won't describe it.
  status(pid: Pid) within 2s -> running(Status) | ended | hidden

  // Returns all of one program's entries, which each end with a NUL. It's `blank` if the process
  // is in an exec or an exit, or has ended.
  environment(pid: Pid) within 2s -> ok(List<u8>) | blank | unreadable

  // This is whole or `blank` too. A process can say what it likes here, so this never makes one a
  // target.
  command_line(pid: Pid) within 2s -> ok(CommandLine) | blank | unreadable

  // Signals that very process, and never a later one that has its number.
  signal(process: Identity, kind: SignalKind) -> sent | ended | refused

  // Reaps the suite's orphans that have exited, and returns whether there were any. They are this
  // program's children, so one that comes and goes between two looks still leaves this trace.
  reap_orphans() -> Bool

  // Whether an orphan that was in this process group has exited, and has yet to be reaped.
  has_exited_orphan(group: Int) within 2s -> ok(Bool)
}
