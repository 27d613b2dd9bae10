// Decides which processes may be signaled. Every signal of a sweep goes through here.
import unix { SignalKind }
import ./marker { Marker }
import ./processes { Identity, Processes }

// A process is `undecided` while it shows no environment and no command line either. That's so in
// the middle of an exec or an exit, which takes as long as freeing its memory does.
pub type Marking = marked | unmarked | unreadable | undecided

pub type Delivery = sent | ended | refused | unconfirmed

pub fn marking(process: Identity, marker: Marker) -> Marking {
  claim Processes.environment(process.pid) called
  claim (result == :marked)
    == (last Processes.environment(process.pid) returned :ok(entries) and marker.is_in(entries))

  match Processes.environment(process.pid) {
    :ok(entries) if marker.is_in(entries) => :marked
    :ok(entries) if not entries.is_empty() or has_program(process) => :unmarked
    :unreadable if has_program(process) => :unreadable
    else => :undecided
  }
}

fn has_program(process: Identity) -> Bool {
  Processes.command_line(process.pid) is :ok(line) and not line.is_empty()
}

// Sends the signal only if this is still the same process, and it still carries the marker.
//
// The number could be reused while the environment is read. But then the signal isn't sent, because
// `Processes.signal` is tied to the start time too.
pub fn signal_if_marked(process: Identity, kind: SignalKind, marker: Marker) -> Delivery {
  claim before Processes.signal(target, sent_kind) {
    target == process
      and sent_kind == kind
      and last Processes.status(target.pid) returned :running(status)
      and status.start_time == target.start_time
  }

  claim before Processes.signal(target, _) {
    last Processes.environment(target.pid) returned :ok(environment) and marker.is_in(environment)
  }

  // One check is good for one signal.
  claim Processes.signal.calls.size <= 1
  claim (result == :sent) == (Processes.signal returned :sent)

  match Processes.status(process.pid) {
    :running(status) => if status.start_time != process.start_time { return :ended }
    :ended => return :ended
    else => return :unconfirmed
  }

  if marking(process, marker) != :marked { return :unconfirmed }
  match Processes.signal(process, kind) {
    :sent => :sent
    :ended => :ended
    :refused => :refused
  }
}
