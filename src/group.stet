// After an interruption to the whole process group, gives its members time to shut down.
import ./pacing { QuietLooks, has_passed }
import ./processes { Identity, Processes }
import ./run { Run, first_status }
import ./targets

// Waits until no marked process is left in this program's group, or until `deadline`.
pub fn wait_for_group(run: Run, deadline: MonotonicTime) {
  claim never uses Processes.signal
  claim before is_group_clear(_, group) { Processes.own_group returned group }
  claim last is_group_clear returned true or has_passed(deadline) returned true

  var quiet_looks = QuietLooks.new()
  while not quiet_looks.are_enough() and not has_passed(deadline) {
    quiet_looks.count(is_group_clear(run, Processes.own_group()))

    // A teardown that stops a daemon may wait for its number to vanish.
    _ = Processes.reap_orphans()
    pacing.pause()
  }
}

// Whether one look finds no sign of a marked process in this process group, kept or not.
fn is_group_clear(run: Run, group: Int) -> Bool {
  // Each process that's listed was looked at. No new one in the group was marked or undecided.
  claim not result or Processes.list returned :ok(_)
  claim after Processes.list() returned :ok(pids) {
    not result or every pid in pids { first_status(pid) called }
  }

  claim after first_status(pid) returned :running(status) {
    process = Identity { pid, start_time: status.start_time }
    status.group != group
      or run.earlier.has(process)
      or targets.marking(process, run.marker, _) called
  }

  claim after targets.marking(_, _, _) returned marking {
    not result or marking is :unmarked | :unreadable
  }

  :ok(pids) = Processes.list() else return false
  for pid in pids {
    :newcomer(member) = run.inspect(pid, only_in_group: group) else continue
    if member.marking is :marked(_) | :undecided { return false }
  }

  // One that has only just exited may have left a child that the listing missed.
  Processes.has_exited_orphan(group) is :ok(false)
}
