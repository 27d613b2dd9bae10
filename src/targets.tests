import ./fake_machine { Environment, FakeMachine, Profile, our_marker }
import ./processes { Status }

with Processes = FakeMachine {}

test "only a process with the marker is signaled" {
  environment = each(Environment.all)
  process = Processes.spawn(Profile { environment })
  is_ours = environment is :ours | :nested
  expect signal_if_marked(process, :kill, our_marker())
    == if is_ours { :sent } else { :unconfirmed }
  expect Processes.all[0].is_running() == not is_ours
}

test "a reused number isn't signaled, whoever has it now" {
  process = Processes.spawn(Profile {})
  Processes.end(process)
  _ = Processes.spawn(Profile { environment: each(Environment.all) }, process.pid)
  expect signal_if_marked(process, :kill, our_marker()) == :ended
  expect Processes.signal never called
}

test "a process that can't be identified isn't signaled" {
  process = Processes.spawn(Profile {})
  Processes.status.answer_next(each(:hidden, :timed_out))
  expect signal_if_marked(process, :kill, our_marker()) == :unconfirmed
  expect Processes.signal never called
}

test "a read that's late doesn't mean that a process hides its environment" {
  process = Processes.spawn(Profile {})
  Processes.environment.answer_next(:timed_out)
  expect marking(process, our_marker()) == :undecided
}

test "a process doesn't get the labels of one that has taken its number" {
  process = Processes.spawn(Profile {})
  expect marking(process, our_marker(), ["HOME"]) is :marked([_])
  Processes.status.answer_next(each(:running(Status { start_time: 9 }), :ended, :hidden))
  expect marking(process, our_marker(), ["HOME"]) is :marked([])
}
