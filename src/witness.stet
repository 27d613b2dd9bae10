// Finds out which signals were sent to this program's whole process group.
//
// A signal doesn't say whether it was sent to one process or to a group. So the *witness*, a second
// copy of this program, stays in the group and writes out the number of each signal that it gets.
import exec { Exec }
import io
import net
import sockets
import tasks
import unix { Process, SignalKind }

// The signals that are meant for the suite.
pub const relayed_signals: List<SignalKind> = [:int, :term, :hup, :quit, :usr1, :usr2, :alrm]

// It goes by a name of its own, so that `pkill sweep` doesn't look like a signal to the group.
const witness_name = "signal-witness"

// Linux hands over pending signals from the lowest number up. So once the witness has reported
// this one, it has reported all those that were sent before it, however far behind it was.
const roll_call: SignalKind = :rt0

const time_to_answer = 2s

pub port Witness {
  // Waits until there may be signals to collect.
  wait() within forever -> ready

  // Returns the signals that the witness has had since the last call, right up to now. A witness
  // that has died or doesn't answer has had none.
  collect() within forever -> ok(List<SignalKind>)
}

// `child` is none if the witness couldn't be started, or has ended.
pub type WitnessProcess { child: exec.Child?, unread: List<u8> = [] }

// Returns once the witness is listening.
pub fn WitnessProcess.start() -> WitnessProcess {
  options = exec.Start {
    output: :pipe,
    group: :inherit,
    argv0: witness_name,
    // An outer run mustn't take it for a straggler. It dies with this program in any case.
    settings: [exec.unset("SWEEP_RUN_*")],
  }

  :started(child) = exec.start("/proc/self/exe", options) else return WitnessProcess { child: none }
  var witness = WitnessProcess { child }
  witness.read_to_roll_call()
  witness
}

pub fn WitnessProcess.stop(edit self) {
  if @child.take() is some(child) { _ = exec.stop(child, :kill, 0s) }
}

pub WitnessProcess is Witness {
  fn wait(edit self) -> Witness.wait {
    if @child is none { _ = tasks.sleep(forever) } else { _ = @read() }
    :ready
  }

  fn collect(edit self) -> Witness.collect {
    // An answer that's here already came too late for an earlier roll call.
    @unread.retain(number => number != roll_call.number)
    if @child is some(child) {
      _ = Exec.signal(child, :cont, false)  // It may have been paused along with the group.
      _ = Exec.signal(child, roll_call, false)
    }

    @read_to_roll_call()
    signals = replace(edit @unread, []).filter_map(number => SignalKind.of_number(number))
    :ok(signals.filter(signal => signal != roll_call))
  }
}

fn WitnessProcess.read_to_roll_call(edit self) {
  tasks.limit_waits(time_to_answer, () => {
    while not @unread.has(u8(roll_call.number)) and @read() {}
  })
}

// Returns false if the witness has ended, or the wait was cut short.
fn WitnessProcess.read(edit self) -> Bool {
  some(child) = @child else return false
  result = if Exec.stream(child, :output) is some(output) {
    Net.read(output, edit @unread, 4096)
  } else {
    :closed
  }

  match result {
    :ok(_) => true
    :timed_out | :canceled => false
    :closed | :malformed => {
      @stop()
      false
    }
  }
}

// Whether this program was started as another's witness.
pub fn is_this_program() -> Bool {
  Env.args().is_empty() and Process.program_name() == :ok(witness_name)
}

// The witness's whole life. It begins with an answer, to show that it's listening.
pub fn report_signals() {
  sockets.receive_signals(relayed_signals + [roll_call], signals => {
    var signal = roll_call
    loop {
      io.write_stdout([u8(signal.number)]) catch _ { return }
      signal = signals.next() else return
    }
  })
}
