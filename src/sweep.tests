import sim
import tasks
import ./fake_machine { Environment, FakeMachine, Profile, Temper, begin_run, sweeper_pid }
import ./processes { Pid }

with Processes = FakeMachine {}

fn begin_sweep(grace: Duration = 3s, keep_texts: [Text] = []) -> Sweep {
  Sweep.new(begin_run(keep_texts: keep_texts), grace)
}

// Sweeps after a suite that left these processes behind.
fn sweep_after(profiles: [Profile], grace: Duration = 3s, keep_texts: [Text] = []) -> Outcome {
  var sweep = begin_sweep(grace, keep_texts)
  for profile in profiles { _ = Processes.spawn(profile) }
  sweep.stop_stragglers()
}

fn fates(outcome: Outcome) -> List<(Pressure, Bool)> {
  outcome.stragglers.map(straggler => (straggler.pressure, straggler.has_ended))
}

fn kept(outcome: Outcome) -> List<Identity> {
  survey = outcome.last_survey else panic("the last look should have had a survey")
  survey.kept.map(helper => helper.process)
}

test "the sweep takes no longer than its stragglers do" {
  start = Clock.monotonic()
  outcome = sweep_after([Profile { temper: :cleans_up_for_a_second }, Profile { is_paused: true }])
  expect fates(outcome) == [(:asked, true), (:asked, true)] and outcome.went_quiet
  expect 1s <= Clock.monotonic() - start < 1200ms
}

test "a stubborn straggler is killed" {
  expect fates(sweep_after([Profile { temper: :ignores_it }])) == [(:killed, true)]
  expect Processes.all[0].signal_kinds() == [:term, :cont, :kill]
}

test "a process that's spawned during the sweep gets a grace period too" {
  outcome = sweep_after([Profile { temper: :leaves_a_child }])
  expect fates(outcome) == [(:asked, true), (:asked, true)] and outcome.went_quiet
}

test "a long grace period doesn't use up the time for looking again" {
  outcome = sweep_after([Profile { temper: :ignores_it }, Profile { temper: :leaves_a_child }], 1m)
  expect fates(outcome) == [(:killed, true), (:asked, true), (:asked, true)] and outcome.went_quiet
}

test "a look isn't quiet just because the process that it found has gone already" {
  Processes.hops_left = each(1..8)
  expect sweep_after([Profile {}]).went_quiet
  expect Processes.all.all(process => not process.is_running())
}

test "a process that always gets away is admitted" {
  Processes.hops_left = Int.max_value()
  expect not sweep_after([Profile {}]).went_quiet
}

test "a straggler that can't be stopped is a survivor" {
  temper = each(Temper.cannot_be_killed, :cannot_be_signaled, :wipes_its_environment, :hides_itself)
  outcome = sweep_after([Profile { temper }])
  expect outcome.stragglers.map(straggler => straggler.has_ended) == [false]
  expect not outcome.went_quiet
}

test "a straggler that's caught in the middle of an exec is still asked first" {
  for _ in 0..each(1, 2) { Processes.environment.answer_next(:blank) }
  expect fates(sweep_after([Profile {}])) == [(:asked, true)]
}

test "a straggler keeps the labels that it was first found with" {
  var sweep = Sweep.new(begin_run(["HOME"]), 3s)
  _ = Processes.spawn(Profile { temper: each(Temper.cannot_be_killed, :wipes_its_environment) })
  Processes.environment.answer_next(:ok("SWEEP_RUN_aa=1\0HOME=/first\0".bytes))
  expect sweep.stop_stragglers().stragglers[0].labels
    == [Label { name: "HOME", value: "/first".bytes }]
}

type BlankMs = Int where 0 <= it <= 8000

test "a descendant is judged by its marker, however long it takes to exec or exit" (
  blank_ms: BlankMs,
  environment: Environment,
  is_exiting: Bool,
  has_unmarked_parent: Bool,
) {
  var sweep = begin_sweep()
  other = Processes.spawn(Profile { environment: :wiped, parent: sweeper_pid })
  parent = if has_unmarked_parent { other.pid } else { sweeper_pid }
  pid = Processes.spawn(Profile { environment, parent }).pid
  end = Clock.monotonic() + Duration.from_ms(blank_ms)
  Processes.all[1].blank_until = end
  if is_exiting { Processes.all[1].ends_at = end }
  outcome = sweep.stop_stragglers()

  process = copy Processes.all[1]
  is_listed = outcome.stragglers.any(straggler => straggler.process.pid == pid)
    or outcome.last_survey is some(survey)
      and survey.left_running.any(left => left.process().pid == pid)
  if process.is_running() { expect is_listed }
  if not process.is_marked() { expect process.signals.is_empty() }
  if blank_ms < 4500 { expect outcome.went_quiet }
  if outcome.went_quiet {
    expect process.is_running() == not (process.is_marked() or is_exiting)
  }
}

test "a straggler that turns up in what would have been the last look is stopped" {
  var sweep = begin_sweep()
  _ = Processes.spawn(Profile {})
  for _ in 0..3 { Processes.list.answer_next(:ok([])) }
  outcome = sweep.stop_stragglers()
  expect fates(outcome) == [(:asked, true)] and outcome.went_quiet
}

test "a second sweep looks as often as the first" {
  var sweep = begin_sweep()
  expect sweep.stop_stragglers().went_quiet
  _ = Processes.spawn(Profile {})
  for _ in 0..3 { Processes.list.answer_next(:ok([])) }
  expect fates(sweep.stop_stragglers()) == [(:asked, true)]
}

// The fake machine, where it takes a second to read an environment.
type SlowMachine {}

SlowMachine is Processes {
  fn environment(self, pid: Pid) -> Processes.environment {
    _ = tasks.sleep(1s)
    Processes.environment(pid)
  }

  forward own_pid, own_group, was_ignored_at_start, list, status, command_line, signal
  forward reap_orphans, has_exited_orphan
}

test "what a look finds is acted on, even if the look used up all the time" {
  var sweep = begin_sweep()
  for _ in 0..6 { _ = Processes.spawn(Profile {}) }
  outcome = with Processes = SlowMachine {} { sweep.stop_stragglers() }
  expect fates(outcome) == List.filled(6, (Pressure.asked, true))
}

test "the sweep doesn't give up just because its looks are slow" {
  var sweep = begin_sweep(keep_texts: ["cached"])
  bystander = each(Profile { environment: :neighbors }, Profile { command: :daemon })
  for _ in 0..each(2, 3, 6) { _ = Processes.spawn(bystander) }
  if each(false, true) { _ = Processes.spawn(Profile { temper: :ignores_it }) }
  outcome = with Processes = SlowMachine {} { sweep.stop_stragglers() }
  expect outcome.went_quiet and outcome.stragglers.all(straggler => straggler.has_ended)
}

test "once its time is up, the sweep gives up at the first look that isn't quiet" {
  var sweep = begin_sweep()
  for _ in 0..6 { _ = Processes.spawn(Profile { environment: :neighbors }) }
  quiet_looks = each(1..4)
  for _ in 0..quiet_looks { Processes.reap_orphans.answer_next(false) }
  Processes.fleeting_orphans_group = 7
  outcome = with Processes = SlowMachine {} { sweep.stop_stragglers() }
  expect not outcome.went_quiet and Processes.reap_orphans.calls.size == quiet_looks + 1
}

type Disturbance = straggler | orphan | failed_listing

test "the sweep doesn't give up over something that passes, whichever look it comes in" {
  var sweep = begin_sweep()
  for _ in 0..each(0..8) {
    Processes.list.answer_next(:ok([]))
    Processes.reap_orphans.answer_next(false)
  }

  match each(Disturbance.all) {
    :straggler => _ = Processes.spawn(Profile { temper: each(Temper.exits, :ignores_it) })
    :orphan => Processes.reap_orphans.answer_next(true)
    :failed_listing => Processes.list.answer_next(:unreadable)
  }

  outcome = sweep.stop_stragglers()
  expect outcome.went_quiet and outcome.stragglers.all(straggler => straggler.has_ended)
}

test "a straggler whose command line can't be read is still stopped and listed" {
  Processes.command_line.answer_next(each(:unreadable, :timed_out))
  expect fates(sweep_after([Profile {}])) == [(:asked, true)]
}

test "a straggler that's in an exec just as its name is read is still named" {
  for _ in 0..each(1..6) { Processes.command_line.answer_next(:blank) }
  expect sweep_after([Profile {}]).stragglers[0].command_line == "helper SWEEP_RUN_aa=1"
}

test "a straggler that the request didn't reach is asked again, and not killed" {
  Processes.signal.answer_next(each(:ended, :refused))
  expect fates(sweep_after([Profile { temper: :cleans_up_for_a_second }])) == [(:asked, true)]
}

test "a sweep that can't list the processes gives up" {
  var sweep = begin_sweep()
  Processes.can_list = false
  expect sweep.stop_stragglers() == Outcome { stragglers: [], went_quiet: false, last_survey: none }
}

test "a sweep doesn't go quiet while processes come and go unseen" {
  Processes.fleeting_orphans_group = 7
  expect not sweep_after([]).went_quiet
}

test "a process that dodges the survey is caught as it's born" {
  sim.set_max_delay(0ms)  // The signal's time shows that it didn't wait for the next survey.
  var sweep = begin_sweep()
  for environment in [Environment.neighbors, :ours] { _ = Processes.spawn(Profile { environment }) }
  Processes.reap_orphans.answer_next(true)
  for _ in 0..2 { Processes.list.answer_next(:ok([])) }
  start = Clock.monotonic()
  _ = sweep.stop_stragglers()
  expect Processes.all[0].signals.is_empty() and Processes.all[1].signals == [(:term, start)]
}

test "a straggler stays one, even if its command line comes to match" {
  outcome = sweep_after([Profile { temper: :turns_into_a_daemon }], keep_texts: ["cached"])
  expect fates(outcome) == [(:killed, true)] and kept(outcome) == []
}

test "a later sweep goes by each command line as it is then, except for a straggler's" {
  var sweep = begin_sweep(keep_texts: ["cached"])
  _ = Processes.spawn(Profile { temper: :cannot_be_killed })
  daemons =
    List.filled_by(4, _ => Processes.spawn(Profile { command: :daemon, parent: sweeper_pid }))
  expect kept(sweep.stop_stragglers()) == daemons

  Processes.all[0].profile.command = :daemon
  Processes.all[1].profile.command = :helper
  Processes.all[2].profile.environment = :wiped
  Processes.end(daemons[2])
  outcome = sweep.stop_stragglers()
  expect fates(outcome) == [(:killed, false), (:asked, true)] and kept(outcome) == [daemons[3]]
  expect outcome.last_survey?.left_running is some([:spared(spared)])
    and spared.process.pid == daemons[1].pid
}

test "a kept process isn't caught as it's born" {
  Processes.reap_orphans.answer_next(true)
  for _ in 0..3 { Processes.list.answer_next(:ok([])) }
  outcome = sweep_after([Profile { command: :daemon }], keep_texts: ["cached"])
  expect outcome.stragglers == [] and kept(outcome).size == 1
  expect Processes.signal never called
}

test "a marked process whose command line can never be read is left alone, and admitted" {
  Processes.shows_command_lines = false
  outcome = sweep_after([Profile { parent: each(1, sweeper_pid) }], keep_texts: ["cached"])
  expect not outcome.went_quiet and outcome.last_survey?.left_running is some([:may_be_kept(_)])
  expect Processes.signal never called
}

test "when reads are late or fail, a kept helper still isn't signaled" {
  var sweep = begin_sweep(30ms, keep_texts: ["cached"])
  _ = Processes.spawn(Profile { command: :daemon, parent: sweeper_pid })
  expect simulate(() => sweep.stop_stragglers()).stragglers == []
  expect Processes.all[0].signals.is_empty()
}

type Profiles = List<Profile> where it.size <= 5

test "the rules hold for any mix of processes" (
  profiles: Profiles,
  has_long_grace: Bool,
  keeps_daemons: Bool,
) {
  start = Clock.monotonic()
  grace = if has_long_grace { 6s } else { 3s }
  outcome = sweep_after(profiles, grace, if keeps_daemons { ["cached"] } else { [] })
  expect Clock.monotonic() - start < 2 * grace + 6s

  is_endless = profiles.any(profile => profile.temper == :is_replaced_forever)
  reported = Map.of(outcome.stragglers, straggler => (straggler.process, straggler.has_ended))
  for index, process in copy Processes.all {
    was_ours = process.is_marked()
      or (index < profiles.size and profiles[index].environment is :ours | :nested)
    is_kept = keeps_daemons and was_ours and profiles.get(index)?.command == :daemon
    expect kept(outcome).has(process.identity) == is_kept
    if is_kept or not was_ours {
      expect process.signals.is_empty() and not reported.has(process.identity)
      continue
    }

    expect reported.get(process.identity) == not process.is_running()
    if process.is_running() {
      expect not outcome.went_quiet
      expect process.profile.temper is :cannot_be_killed | :cannot_be_signaled
        | :wipes_its_environment | :hides_itself | :is_replaced_forever
    }

    if process.signals.first_where(signal => signal.0 == :kill) is some((_, killed_at)) {
      (first_kind, asked_at) = process.signals[0]
      expect (first_kind == :term and killed_at - asked_at >= grace)
        or (is_endless and index >= profiles.size)
    }
  }
}

test "when reads are late or fail, no stranger is signaled and a survivor is admitted" {
  var sweep = begin_sweep(30ms)
  temper = each(Temper.ignores_it, :cannot_be_killed, :leaves_its_number_to_a_stranger)
  ours = Processes.spawn(Profile { temper, parent: sweeper_pid })
  _ = Processes.spawn(Profile { environment: :neighbors })
  outcome = simulate(() => sweep.stop_stragglers())

  expect Processes.all[1..].all(stranger => stranger.signals.is_empty())
  if not Processes.all[0].is_running() { return }
  if not outcome.stragglers.is_empty() {
    expect outcome.stragglers.all(straggler => not straggler.has_ended) and not outcome.went_quiet
  } else if outcome.went_quiet {
    // Its marker could never be read, so it's no target. It still can't be passed over.
    expect outcome.last_survey is some(survey)
      and (survey.left_running.any(left => left.process().pid == ours.pid)
        or survey.hidden_count > 0)
  }
}
