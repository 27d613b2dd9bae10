// Decides which of the sweeper's signals to pass on, so that each reaches the suite once.
import unix { SignalKind }

// Copies of a signal that reach the sweeper and the witness this close together count as one signal
// to the group. They needn't come at once: timeout signals its child and then its group, and
// systemd signals a job's processes one by one.
pub const window = 50ms

pub data Arrival {
  signal: SignalKind,
  time: MonotonicTime,
  // Whether the same signal, if it went to the sweeper's group, went to the suite too.
  group_includes_suite: Bool,
}

pub data Decision { signal: SignalKind, went_to_group: Bool, passes_on: Bool }

pub type Relay {
  held: Deque<Arrival> = Deque(),
  last_witnessed: Map<SignalKind, MonotonicTime> = Map(),
}

pub fn Relay.new() -> Relay { Relay {} }

pub fn Relay.hold(edit self, arrival: Arrival) { @held.push_back(arrival) }

pub fn Relay.note_witnessed(edit self, signal: SignalKind, time: MonotonicTime) {
  @last_witnessed[signal] = time
}

pub fn Relay.held_signals(self) -> List<SignalKind> { @held.map(arrival => arrival.signal) }

// When the oldest signal has to be decided, if any is held.
pub fn Relay.deadline(self) -> MonotonicTime? { (try @held.first()).time + window }

// Decides the oldest signal, unless that's still open. All that the witness had by `now` has to
// have been noted.
pub fn Relay.decide(edit self, now: MonotonicTime) -> Decision? {
  // A signal leaves the queue only with a decision about it, so it has exactly one.
  claim if result is some(decision) {
    (old @held).first()?.signal == decision.signal
      and @held.size == (old @held).size - 1
      and every at in 0..@held.size { @held[at] == (old @held)[at + 1] }
  } else {
    identical(@held, old @held)
  }

  // It's never held for more than 50 ms, and never passed on sooner.
  claim if (old @held).first() is some(arrival) {
    if now >= arrival.time + 50ms { result is not none } else { result?.passes_on != true }
  }

  // It's withheld exactly when there's reason to think that the suite has it.
  claim if result is some(decision) and (old @held).first() is some(arrival) {
    decision.passes_on
      != (arrival.group_includes_suite
        and (old @last_witnessed).get(arrival.signal) is some(seen_at)
        and seen_at >= arrival.time - 50ms)
  }

  // It counts as one to the group exactly when the witness had it too, wherever the suite is.
  claim if result is some(decision) and (old @held).first() is some(arrival) {
    decision.went_to_group
      == ((old @last_witnessed).get(arrival.signal) is some(seen_at)
        and seen_at >= arrival.time - 50ms)
  }

  // The witness gets the whole 50 ms for that.
  claim if result is some(decision) and (old @held).first() is some(arrival) {
    decision.went_to_group or now >= arrival.time + 50ms
  }

  oldest = try @held.first()
  went_to_group = @last_witnessed.get(oldest.signal) is some(time) and time >= oldest.time - window
  suite_has_it = went_to_group and oldest.group_includes_suite
  if not suite_has_it and now < oldest.time + window { return none }

  _ = @held.pop_front()
  Decision { signal: oldest.signal, went_to_group, passes_on: not suite_has_it }
}
