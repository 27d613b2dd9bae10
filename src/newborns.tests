import ./fake_machine { FakeMachine, Profile, begin_run }
import ./labels { Label }

with Processes = FakeMachine {}

test "a process from before the run isn't a newborn, even if a listing missed it" {
  _ = Processes.spawn(Profile {})
  run = begin_run()
  Processes.list.answer_next(:ok([]))
  expect catch_one(run) is none
}

test "a newborn has its labels" {
  run = begin_run(["HOME"])
  _ = Processes.spawn(Profile {})
  Processes.list.answer_next(:ok([]))
  expect catch_one(run)?.labels == [Label { name: "HOME", value: "/root".bytes }]
}
