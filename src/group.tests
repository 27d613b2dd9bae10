import sim
import ./fake_machine { FakeMachine, Profile, begin_run, sweeper_group }

with Processes = FakeMachine {}

// Returns how long the group is waited for, out of three seconds, once `prepare` has been called.
fn group_wait(prepare: fn()) -> Duration {
  sim.set_max_delay(0ms)
  run = begin_run()
  prepare()
  start = Clock.monotonic()
  wait_for_group(run, start + 3s)
  Clock.monotonic() - start
}

test "a member of the group is waited for, even if a few looks in a row miss it" {
  waited = group_wait(() => {
    _ = Processes.spawn(Profile { group: sweeper_group })
    for _ in 0..3 {
      for answer in [Processes.list.ok([]), :ok([]), :ok([]), :ok([100])] {
        Processes.list.answer_next(answer)
      }
    }
  })

  expect waited == 3s
}

test "the group isn't taken for empty while the processes can't be listed" {
  expect group_wait(() => { Processes.can_list = false }) == 3s
}

test "processes that come and go unseen are waited for only if they're in the group" {
  (group, expected) = each((sweeper_group, 3s), (7, 40ms))
  expect group_wait(() => { Processes.fleeting_orphans_group = group }) == expected
}

test "a member of the group from before the run isn't waited for" {
  _ = Processes.spawn(Profile { group: sweeper_group })
  expect group_wait(() => {}) == 40ms
}
