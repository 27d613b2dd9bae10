// A machine whose processes behave as their profiles say, in simulated time.
import unix { SignalKind }
import ./labels { LabelName }
import ./marker { Marker }
import ./processes { CommandLine, Identity, Pid, Processes, Status }
import ./run { Run }

pub const sweeper_pid = 50
pub const sweeper_group = 40

pub fn our_marker() -> Marker { Marker.new([0xaa]) }

// Only the processes that are spawned after this can belong to the run.
pub fn begin_run(label_names: [LabelName] = [], keep_texts: [Text] = []) -> Run {
  Run.begin(our_marker(), label_names, keep_texts) else panic("the fake can be listed")
}

pub table Environment | entries: Str {
  ours                | "HOME=/root\0SWEEP_RUN_aa=1\0"
  nested              | "SWEEP_RUN_aa=1\0SWEEP_RUN_bb=1\0"
  neighbors           | "SWEEP_RUN_bb=1\0"
  mentions            | "NOTE=SWEEP_RUN_aa=1\0"
  wiped               | ""
  unreadable          | ""
}

// A helper mentions the marker in its arguments, which must make no difference.
pub table Command | arguments: Str {
  helper          | "helper\0SWEEP_RUN_aa=1\0"
  daemon          | "cached\0--port\09000\0"
  nameless        | ""
}

// What a process does about SIGTERM. Unless it's said otherwise, SIGKILL ends it.
pub type Temper =
  | exits
  | cleans_up_for_a_second
  | ignores_it
  | cannot_be_killed
  | cannot_be_signaled
  | wipes_its_environment
  | hides_itself
  | turns_into_a_daemon
  | leaves_a_child
  | is_replaced_forever
  | leaves_its_number_to_a_stranger

pub data Profile {
  environment: Environment = :ours,
  command: Command = :helper,
  temper: Temper = :exits,
  is_paused: Bool = false,
  parent: Int = 1,
  group: Int = 0,
  handled_signals: u64 = 0,
}

pub data FakeProcess {
  identity: Identity,
  profile: Profile,
  starts_at: MonotonicTime? = none,
  ends_at: MonotonicTime? = none,
  is_hidden: Bool = false,
  // Until then it's in an exec or an exit, and shows neither an environment nor a command line.
  blank_until: MonotonicTime? = none,
  // From then on it's exiting, and is blank too.
  exits_from: MonotonicTime? = none,
  signals: List<(SignalKind, MonotonicTime)> = [],
}

pub fn FakeProcess.is_running(self) -> Bool {
  if @starts_at is some(start) and Clock.monotonic() < start { return false }
  @profile.is_paused or not (@ends_at is some(end) and end <= Clock.monotonic())
}

fn FakeProcess.is_blank(self) -> Bool {
  now = Clock.monotonic()
  (@blank_until is some(end) and now < end) or (@exits_from is some(start) and now >= start)
}

pub fn FakeProcess.is_marked(self) -> Bool { @profile.environment is :ours | :nested }
pub fn FakeProcess.signal_kinds(self) -> List<SignalKind> { @signals.map(signal => signal.0) }

// `all` has every process that ever ran, in order. A process's start time is its position there.
pub shared type FakeMachine {
  pub all: List<FakeProcess> = [],
  pub can_list: Bool = true,
  pub shows_command_lines: Bool = true,
  pub ignored_at_start: List<SignalKind> = [],
  // The process group, if any, in which orphans keep coming and going between two looks.
  pub fleeting_orphans_group: Int? = none,
  // When each orphan that's yet to be reaped exits, in order.
  pub orphan_exits: List<MonotonicTime> = [],
  // If this is set, reaping runs out of time after one orphan.
  pub is_slow_to_reap: Bool = false,
  // How long each orphan that has been reaped was a zombie for.
  pub zombie_times: List<Duration> = [],
  // How many more times a process forks and exits just after its environment is read. Its parent
  // isn't the sweeper, so that leaves no orphan to reap.
  pub hops_left: Int = 0,
}

pub fn FakeMachine.spawn(edit self, profile: Profile, pid: Pid? = none) -> Identity {
  identity = Identity { pid: pid else (100 + @all.size), start_time: @all.size }
  @all.push(FakeProcess { identity, profile })
  identity
}

pub fn FakeMachine.end(edit self, process: Identity) {
  @all[process.start_time].ends_at = Clock.monotonic()
  @all[process.start_time].profile.is_paused = false
}

fn FakeMachine.holder(self, pid: Pid) -> FakeProcess? {
  copy @all.first_where(process => process.identity.pid == pid and process.is_running())
}

fn FakeMachine.react(edit self, process: Identity, kind: SignalKind) {
  index = process.start_time
  profile = copy @all[index].profile
  match (kind, profile.temper) {
    (:cont, _) => @all[index].profile.is_paused = false
    (_, :cannot_be_killed) | (:term, :ignores_it) => {}
    (:term, :exits) => @all[index].ends_at = Clock.monotonic()
    (:term, :cleans_up_for_a_second) => @all[index].ends_at = Clock.monotonic() + 1s
    (:term, :wipes_its_environment) => @all[index].profile.environment = :wiped
    (:term, :turns_into_a_daemon) => @all[index].profile.command = :daemon
    (:term, :hides_itself) => @all[index].is_hidden = true
    else => {
      @end(process)
      match profile.temper {
        :leaves_a_child => _ = @spawn(Profile { temper: :cleans_up_for_a_second })
        :is_replaced_forever => _ = @spawn(profile)
        :leaves_its_number_to_a_stranger =>
          _ = @spawn(Profile { environment: :neighbors }, process.pid)
        else => {}
      }
    }
  }
}

pub FakeMachine is Processes {
  fn own_pid(self) -> Int { sweeper_pid }
  fn own_group(self) -> Int { sweeper_group }
  fn was_ignored_at_start(self, signal: SignalKind) -> Bool { @ignored_at_start.has(signal) }

  fn list(self) -> Processes.list {
    if not @can_list { return :unreadable }
    :ok(@all.filter(process => process.is_running()).map(process => process.identity.pid))
  }

  fn status(self, pid: Pid) -> Processes.status {
    process = @holder(pid) else return :ended
    if process.is_hidden { return :hidden }
    :running(Status {
      start_time: process.identity.start_time,
      parent: process.profile.parent,
      group: process.profile.group,
      handled_signals: process.profile.handled_signals,
    })
  }

  fn environment(edit self, pid: Pid) -> Processes.environment {
    process = @holder(pid) else return :blank
    if process.profile.environment == :unreadable { return :unreadable }
    if process.is_blank() {
      return if process.ends_at is none { :blank } else { :unreadable }
    }

    if @hops_left > 0 {
      @hops_left -= 1
      @end(process.identity)
      _ = @spawn(process.profile)
    }

    :ok(copy process.profile.environment.entries.bytes)
  }

  fn command_line(self, pid: Pid) -> Processes.command_line {
    if not @shows_command_lines { return :unreadable }
    process = @holder(pid) else return :blank
    if process.is_blank() { return :blank }
    :ok(CommandLine { arguments: process.profile.command.arguments.bytes })
  }

  // This goes by the number alone, as kill(2) does, so that a missing check would show.
  fn signal(edit self, process: Identity, kind: SignalKind) -> Processes.signal {
    receiver = @holder(process.pid) else return :ended
    if receiver.profile.temper == :cannot_be_signaled { return :refused }
    @all[receiver.identity.start_time].signals.push((kind, Clock.monotonic()))
    @react(receiver.identity, kind)
    :sent
  }

  fn reap_orphans(edit self) -> Bool {
    var found_any = @fleeting_orphans_group is not none
    while @orphan_exits.first() is some(exit) and exit <= Clock.monotonic() {
      @zombie_times.push(Clock.monotonic() - @orphan_exits.remove(0))
      found_any = true
      if @is_slow_to_reap { break }
    }

    found_any
  }

  fn has_exited_orphan(self, group: Int) -> Processes.has_exited_orphan {
    :ok(@fleeting_orphans_group == group)
  }
}
