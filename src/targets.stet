// Decides which processes may be signaled. Every signal of a sweep goes through here.
import unix { SignalKind }
import ./labels { Label, LabelName }
import ./marker { Marker }
import ./processes { Identity, Processes }

// `blank` is what a read of /proc answers, and `undecided` is what we make of it, both here and in
// `Keeping`: the process has to be read again. That's so in the middle of an exec or an exit, which
// takes as long as freeing its memory does, and also if a read is late. One that's `unreadable`
// hides its environment on purpose, so there's nothing to wait for.
pub type Marking = marked(List<Label>) | unmarked | unreadable | undecided

pub type Delivery = sent | ended | refused | unconfirmed

// The labels come from the same read as the marker, since the process may exec at any time.
pub fn marking(process: Identity, marker: Marker, label_names: [LabelName] = []) -> Marking {
  claim Processes.environment(process.pid) called
  claim (result is :marked(_))
    == (last Processes.environment(process.pid) returned :ok(entries) and marker.is_in(entries))

  // It takes a whole environment to show that there's no marker.
  claim if result is :unmarked { Processes.environment(process.pid) returned :ok(_) }

  // Each label was asked for, and was in that environment. The number still belonged to this
  // process after the read.
  claim before Processes.status(_) { Processes.environment called }
  claim Processes.environment.calls.size == 1
  claim if result is :marked(found) and not found.is_empty() {
    last Processes.environment(process.pid) returned :ok(entries)
      and every label in found { label_names.has(label.name) and label.is_from(entries) }
      and last Processes.status(process.pid) returned :running(status)
      and status.start_time == process.start_time
  }

  match Processes.environment(process.pid) {
    :ok(entries) if marker.is_in(entries) => :marked(own_labels(process, entries, label_names))
    :ok(_) => :unmarked
    :unreadable if has_program(process) => :unreadable
    else => :undecided
  }
}

// The number could have been reused just before the environment was read.
fn own_labels(process: Identity, environment: [u8], names: [LabelName]) -> List<Label> {
  found = labels.pick(environment, names)
  if found.is_empty() { return [] }
  :running(status) = Processes.status(process.pid) else return []
  if status.start_time == process.start_time { found } else { [] }
}

// Linux can also deny the read for a process that's exiting, but that shows no command line.
fn has_program(process: Identity) -> Bool {
  Processes.command_line(process.pid) is :ok(line) and not line.text().is_empty()
}

// Sends the signal only if this is still the same process, and it still carries the marker.
//
// The number could be reused while the environment is read. But then the signal isn't sent, because
// `Processes.signal` is tied to the start time too.
pub fn signal_if_marked(process: Identity, kind: SignalKind, marker: Marker) -> Delivery {
  claim before Processes.signal(target, sent_kind) {
    target == process
      and sent_kind == kind
      and last Processes.status(target.pid) returned :running(status)
      and status.start_time == target.start_time
  }

  claim before Processes.signal(target, _) {
    last Processes.environment(target.pid) returned :ok(environment) and marker.is_in(environment)
  }

  // One check is good for one signal.
  claim Processes.signal.calls.size <= 1
  claim (result == :sent) == (Processes.signal returned :sent)

  match Processes.status(process.pid) {
    :running(status) => if status.start_time != process.start_time { return :ended }
    :ended => return :ended
    else => return :unconfirmed
  }

  if marking(process, marker) is not :marked(_) { return :unconfirmed }
  match Processes.signal(process, kind) {
    :sent => :sent
    :ended => :ended
    :refused => :refused
  }
}

// A process that can't be inspected counts as running.
pub fn has_ended(process: Identity) -> Bool {
  claim result
    == (Processes.status(process.pid) returned :ended
      or (last Processes.status(process.pid) returned :running(status)
        and status.start_time != process.start_time))

  match Processes.status(process.pid) {
    :running(status) => status.start_time != process.start_time
    :ended => true
    else => false
  }
}
