// The pace of the waits and the sweep, which all poll.
//
// A *look* is one round of such a loop, and it's *quiet* if it finds nothing to stop or wait for.
// The looks of the sweep and of --settle each take a survey, and then check for orphans that have
// exited. The wait for the group has a simpler look of its own.
import tasks

pub const poll_interval = 10ms

// One look isn't enough, because a process can fork or exec while it's being looked at.
const quiet_looks_needed = 4

pub type QuietLooks { pub readonly in_a_row: Size = 0 }

pub fn QuietLooks.new() -> QuietLooks { QuietLooks {} }

pub fn QuietLooks.count(edit self, is_quiet: Bool) {
  @in_a_row = if is_quiet { @in_a_row + 1 } else { 0 }
}

pub fn QuietLooks.are_enough(self) -> Bool { @in_a_row >= quiet_looks_needed }

pub fn pause() { _ = tasks.sleep(poll_interval) }

pub fn has_passed(deadline: MonotonicTime) -> Bool {
  claim last Clock.monotonic returned now and result == (now >= deadline)

  Clock.monotonic() >= deadline
}
