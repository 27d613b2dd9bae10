import ./fake_machine { Environment, FakeMachine, Profile, begin_run, sweeper_pid }

with Processes = FakeMachine {}

fn marked(survey: Survey?) -> List<Identity>? { (try survey).marked.map(seen => seen.process) }

test "finds the marked processes and no others, oldest first" {
  run = begin_run()
  parent = Processes.spawn(Profile {}, 900)
  child = Processes.spawn(Profile { environment: :nested }, 5)
  for environment in [Environment.neighbors, :mentions, :wiped, :unreadable] {
    _ = Processes.spawn(Profile { environment })
  }

  expect marked(Survey.of(run)) == [parent, child]
}

test "a parent comes before its child, even if the listing has it later" {
  run = begin_run()
  parent = Processes.spawn(Profile {}, 900)
  child = Processes.spawn(Profile {}, 5)
  Processes.list.answer_next(:ok([5, 900]))
  expect marked(Survey.of(run)) == [parent, child]
}

test "a process from before the run is left out, but one that reuses its number isn't" {
  earlier = Processes.spawn(Profile {})
  run = begin_run()
  expect Survey.of(run) == Survey {}
  expect Processes.environment never called

  Processes.end(earlier)
  later = Processes.spawn(Profile {}, earlier.pid)
  expect marked(Survey.of(run)) == [later]
}

test "unmarked descendants are listed at any depth, and strangers aren't" {
  run = begin_run()
  child = Processes.spawn(Profile { environment: :wiped, parent: sweeper_pid })
  ours = Processes.spawn(Profile { parent: child.pid })
  hider = Processes.spawn(Profile { environment: :unreadable, parent: ours.pid })
  _ = Processes.spawn(Profile { environment: :wiped })
  survey = Survey.of(run)
  expect marked(survey) == [ours]
  expect survey?.left_running is some([:spared(first), :spared(second)])
    and (first.process, first.marking) == (child, :unmarked)
    and (second.process, second.marking) == (hider, :unreadable)
}

test "only new hidden processes are counted" {
  _ = Processes.spawn(Profile {})
  Processes.status.answer_next(:hidden)
  run = begin_run()
  _ = Processes.spawn(Profile {})
  for _ in 0..2 { Processes.status.answer_next(:hidden) }
  expect Survey.of(run) == Survey { hidden_count: 1 }
}

test "a listing that fails isn't taken for an empty one" {
  run = begin_run()
  Processes.list.answer_next(each(:unreadable, :timed_out))
  expect Survey.of(run) is none
}

test "kept processes come oldest first, and their children go by their own command lines" {
  run = begin_run(keep_texts: ["cached"])
  daemon = Processes.spawn(Profile { command: :daemon, parent: sweeper_pid }, 900)
  forked = Processes.spawn(Profile { command: :daemon, parent: 900 }, 5)
  worker = Processes.spawn(Profile { parent: 900 }, 6)
  wiped = Processes.spawn(Profile { command: :daemon, environment: :wiped, parent: 900 }, 7)
  Processes.list.answer_next(:ok([5, 6, 7, 900]))
  survey = Survey.of(run)
  expect survey?.kept is some([first, second])
    and (first.process, second.process) == (daemon, forked)
  expect marked(survey) == [worker]
  expect survey?.left_running
    == [:spared(Spared { process: wiped, marking: :unmarked, command_line: "cached --port 9000" })]
}

test "a helper that's caught in one exec after another is still kept" {
  run = begin_run(keep_texts: ["cached"])
  process = Processes.spawn(Profile { command: :daemon })
  for _ in 0..each(1, 2, 3, 4, 30) { Processes.command_line.answer_next(:blank) }
  expect Survey.of(run) == Survey { kept: [Kept { process, command_line: "cached --port 9000" }] }
}

test "an unmarked descendant that's in an exec just as its name is read is still named" {
  run = begin_run()
  _ = Processes.spawn(Profile { environment: :wiped, parent: sweeper_pid })
  for _ in 0..each(1..6) { Processes.command_line.answer_next(:blank) }
  expect Survey.of(run)?.left_running is some([:spared(spared)])
    and spared.command_line == "helper SWEEP_RUN_aa=1"
}
