// The real processes, as /proc shows them.
import cores
import exec { Exec }
import io
import system
import tasks
import unix { Process, ProcessControl, SignalKind }
import ./processes { CommandLine, Identity, Pid, Processes, Status, has_signal }

// Together these are within the port's time limit.
const time_to_read = 1s
const time_to_start_thread = 500ms

const max_newborn_age = 10ms

// Orphans can exit faster than they're reaped, and go on doing so.
const time_to_reap = 1s

const page_size = 4096

// The fields of /proc/PID/stat that we use, with their numbers in proc(5).
table StatField     | number: Int {
  state             | 3
  parent            | 4
  group             | 5
  thread_count      | 20
  start_time        | 22
  code_start        | 26
  blocked_signals   | 32
  ignored_signals   | 33
  caught_signals    | 34
  arguments_start   | 48
  arguments_end     | 49
  environment_start | 50
  environment_end   | 51
}

// The parts of a process's memory that /proc shows, and the fields of its stat that bound them.
table Area    | file: Str | start: StatField   | end: StatField {
  arguments   | "cmdline" | :arguments_start   | :arguments_end
  environment | "environ" | :environment_start | :environment_end
}

// A read is `blank` if an exec or an exit may have emptied it or cut it short.
type AreaRead = whole(List<u8>) | blank | denied

pub type Linux {
  group: Int,
  ignored_signals: u64 = 0,
  is_out_of_threads: Bool = false,
  last_listing: Listing? = none,
  listing_before_last: Listing? = none,
}

data Listing { time: MonotonicTime, pids: List<Pid> }

// Makes this program the parent of its descendants' orphans. Call it before catching any signal,
// since it notes which ones are ignored.
//
// Returns none unless /proc is mounted and belongs to this program's PID namespace. In any other,
// its numbers would stand for different processes than the ones that we signal.
pub fn Linux.open() -> Linux? {
  own_stat = io.read("/proc/self/stat") catch _ { return none }
  if not own_stat.starts_with("{Process.pid()} (") { return none }
  some(:running(status)) = parse_stat(own_stat) else return none

  // Some emulators refuse this. The marker finds orphans all the same, so the run can go ahead.
  _ = Exec.adopt_orphans()
  Linux { group: status.group, ignored_signals: status.ignored_signals }
}

pub Linux is Processes {
  fn own_pid(self) -> Int { Process.pid() }
  fn own_group(self) -> Int { @group }
  fn was_ignored_at_start(self, signal: SignalKind) -> Bool { has_signal(@ignored_signals, signal) }

  fn list(edit self) -> Processes.list {
    time = Clock.monotonic()
    names = io.list_names("/proc") catch _ { return :unreadable }
    pids = names.filter_map(name => Pid.of(try name.to_int()))
    @listing_before_last = replace(edit @last_listing, Listing { time, pids })
    :ok(pids)
  }

  fn status(edit self, pid: Pid) -> Processes.status {
    // Doubt never counts as an end. It takes a stat that says so, or a number that's free.
    claim (result == :ended)
      == (parse_stat returned some(:ended) or Process.is_alive(pid) returned false)

    // A read fails in several ways if the process ends meanwhile, so its error settles nothing.
    some(some(stat)) = @unless_stuck(pid, () => read_proc_file("/proc/{pid}/stat")) else {
      return if Process.is_alive(pid) { :hidden } else { :ended }
    }

    parse_stat(stat) else :hidden
  }

  fn environment(edit self, pid: Pid) -> Processes.environment {
    match take @unless_stuck(pid, () => read_from_any_thread(pid, :environment)) {
      some(:whole(entries)) => :ok(entries)
      some(:blank) => :blank
      some(:denied) | none => :unreadable
    }
  }

  fn command_line(edit self, pid: Pid) -> Processes.command_line {
    match @unless_stuck(pid, () => read_from_any_thread(pid, :arguments)) {
      some(:whole(arguments)) => :ok(CommandLine { arguments })
      some(:blank) => :blank
      some(:denied) | none => :unreadable
    }
  }

  fn signal(self, process: Identity, kind: SignalKind) -> Processes.signal {
    claim before ProcessControl.signal_exact(pid, start_time, sent_kind) {
      pid == process.pid and start_time == process.start_time and sent_kind == kind
    }

    claim never uses ProcessControl except [ProcessControl.signal_exact]
    claim ProcessControl.signal_exact.calls.size == 1
    claim (result == :sent) == (ProcessControl.signal_exact returned :done)
    claim (result == :ended) == (ProcessControl.signal_exact returned :failed(:missing))

    match ProcessControl.signal_exact(process.pid, process.start_time, kind) {
      :done => :sent
      :failed(:missing) => :ended
      :failed(_) => :refused
    }
  }

  fn reap_orphans(self) -> Bool {
    deadline = Clock.monotonic() + time_to_reap
    var found_any = false
    while Exec.reap() is :exited(_, _) | :killed(_, _) {
      found_any = true
      if Clock.monotonic() >= deadline { break }
    }

    found_any
  }

  fn has_exited_orphan(self, group: Int) -> Processes.has_exited_orphan {
    :ok(Exec.unreaped() is :ok(pids) and pids.any(pid => zombie_group(pid) == group))
  }
}

// A read of a process that's stuck in the kernel, as on a dead mount, blocks whatever the time
// limit. So another thread makes it, and can be left behind.
fn Linux.unless_stuck<R: Owned>(edit self, pid: Pid, read: concurrent fn() -> R) -> R? {
  if not @is_out_of_threads and not @is_newborn(pid) {
    if on_another_thread(time_to_read, read) is some(answer) { return some(answer) }

    // Our own stat never blocks. If that's late too, the stragglers may have used up the limit on
    // processes, and a read that could block is then the only way to find them.
    own_stat = on_another_thread(time_to_start_thread, () => read_proc_file("/proc/self/stat"))
    if own_stat is not none { return none }
    @is_out_of_threads = true
  }

  some(read())
}

// A newborn has hardly had time to get stuck. And if it's one that keeps forking and exiting, it
// would be gone before another thread had read it.
fn Linux.is_newborn(self, pid: Pid) -> Bool {
  @listing_before_last is some(listing)
    and Clock.monotonic() - listing.time < max_newborn_age
    and not listing.pids.has(pid)
}

// Returns none if there's no answer in time.
fn on_another_thread<R: Owned>(limit: Duration, read: concurrent fn() -> R) -> R? {
  tasks.limit_waits(limit, () => some(cores.without_blocking(read))) catch _ { none }
}

// Once a process's main thread has exited, its memory can only be read through the other threads.
fn read_from_any_thread(pid: Pid, area: Area) -> AreaRead {
  var answer = read_whole("/proc/{pid}/{area.file}", "/proc/{pid}/stat", area)
  if answer is :whole(_) { return answer }

  threads = io.list_names("/proc/{pid}/task") catch _ { return answer }
  for thread in threads {
    file: Path = "/proc/{pid}/task/{thread}/{area.file}"
    match read_whole(file, "/proc/{pid}/task/{thread}/stat", area) {
      :whole(bytes) => return :whole(bytes)
      :blank => answer = :blank
      :denied => {}
    }
  }

  answer
}

// An exec or an exit ends a read without an error, at its start or after some later page. So one
// that ends there is only whole if the stat gives that size.
//
// Exactly one page is the exception. It's where Linux cuts off a long title that a process has
// written over its arguments, so that size would never match, and the process would stay blank for
// good. An exec can't be the cause, as it only takes effect between two of `io.read`'s system
// calls, and the first asks for many pages.
fn read_whole(file: Path, stat_file: Path, area: Area) -> AreaRead {
  bytes = io.read(file) catch e {
    return if e.reason == :denied { :denied } else { :blank }
  }

  may_be_cut_short = bytes.size % page_size == 0 and bytes.size != page_size
  if may_be_cut_short and area_size(stat_file, area) != bytes.size { :blank } else { :whole(bytes) }
}

// Returns none unless a program is fully loaded. An exec sets the start of its code last.
fn area_size(stat_file: Path, area: Area) -> Int? {
  stat = try read_proc_file(stat_file)
  fields = try stat_fields(stat)
  if stat_number(fields, :code_start) == 0 { return none }
  (try stat_number(fields, area.end)).checked_sub(try stat_number(fields, area.start))
}

fn read_proc_file(path: Path) -> List<u8>? {
  io.read(path) catch _ { none }
}

// A zombie can't be stuck, so this needs no other thread.
fn zombie_group(pid: Int) -> Int? {
  stat = try read_proc_file("/proc/{pid}/stat")
  stat_number(try stat_fields(stat), :group)
}

// Parses /proc/PID/stat.
fn parse_stat(stat: [u8]) -> Processes.status? {
  fields = try stat_fields(stat)
  state = try stat_text(fields, :state)
  thread_count = try stat_number(fields, :thread_count)

  // A process whose main thread has exited shows as a zombie, though its other threads run on. If
  // one of those calls exec, it shows for a moment as a zombie with no threads at all.
  if (state == "Z" or state == "X") and thread_count == 1 { return :ended }
  blocked = try u64.of(try stat_number(fields, :blocked_signals))
  caught = try u64.of(try stat_number(fields, :caught_signals))
  :running(Status {
    start_time: try stat_number(fields, :start_time),
    parent: try stat_number(fields, :parent),
    group: try stat_number(fields, :group),
    handled_signals: blocked | caught,
    ignored_signals: try u64.of(try stat_number(fields, :ignored_signals)),
  })
}

// The second field is a name in parentheses that may contain anything, so the later fields are
// counted from the last parenthesis.
fn stat_fields(stat: [u8]) -> List<[u8]>? {
  (_, after_name) = stat.cut_last(')')
  (try after_name).words().list()
}

// The state is the first field after the name.
fn stat_text(fields: [[u8]], field: StatField) -> [u8]? {
  fields.get(field.number - StatField.state.number)
}

fn stat_number(fields: [[u8]], field: StatField) -> Int? { (try stat_text(fields, field)).to_int() }
