import exec { FakeExec, Orphan, Scripts }
import sim
import system { FakeDisk }
import unix { FakeProcess }
import ./fake_stat { Stat }

const running: Processes.status = :running(Status {
  start_time: 9001,
  parent: 61,
  group: 70,
  handled_signals: 514,
  ignored_signals: 1,
})

test "a process can't disguise itself by its name" (name: Text) {
  expect parse_stat(Stat { name }.line()) == running
  expect parse_stat(Stat { name: "{name}) Z 1 (\n" }.line()) == running
}

test "a zombie has ended, unless it still has threads" {
  expect parse_stat(Stat { state: each("Z", "X") }.line()) == :ended
  expect parse_stat(Stat { state: "Z", threads: 2 }.line()) == running
  expect parse_stat(Stat { state: each("R", "D", "T", "t") }.line()) == running
}

test "a process whose second thread is in the middle of an exec hasn't ended" {
  expect parse_stat(Stat { state: each("Z", "X"), threads: each(0, 2) }.line()) == running
}

expect parse_stat("") is none
expect parse_stat("70 (sleep) S 61") is none

const own_stat = Stat { pid: 4242, name: "sweep" }

fn fake_proc() -> FakeDisk {
  var disk = FakeDisk.new()
  for (path, contents) in [
    ("self/stat", own_stat.line()),
    ("1/stat", ""),
    ("70/environ", ""),
    ("70/task/70/environ", ""),
    ("70/task/71/environ", "A=b\0"),
    ("80/environ", ""),
    ("80/cmdline", "sleep\060\0"),
  ] {
    disk.files["/proc/{path}"] = copy contents.bytes
  }

  disk
}

with Fs, Disk, FileInfo, FileControl = fake_proc(),
  Process, ProcessControl = FakeProcess.new(),
  Exec, Scripts = FakeExec.new(),
  Processes = Linux { group: 70 }

test "lists the processes, and reads their environments and commands" {
  expect Processes.list() is :ok([70, 80])
  expect Processes.environment(70) == :ok(copy "A=b\0".bytes)
  expect Processes.environment(80) == :blank and Processes.environment(90) == :blank
  expect Processes.command_line(80) is :ok(line)
    and line.arguments == "sleep\060\0".bytes
    and line.text() == "sleep 60"
}

test "an empty environment or command line counts only if the stat says that it's empty" {
  Fs.files["/proc/80/cmdline"] = []
  Fs.files["/proc/80/stat"] = Stat { pid: 80, bounds: [9, 9, 9, 9] }.bytes()
  expect Processes.environment(80) is :ok([])
  expect Processes.command_line(80) == :ok(CommandLine { arguments: [] })
}

test "a title of exactly one page is whole, though the stat gives another size" {
  Fs.files["/proc/80/stat"] = Stat { pid: 80, bounds: [100, 108, 108, 9000] }.bytes()
  (size, is_whole) = each((4096, true), (8192, false))
  Fs.files["/proc/80/cmdline"] = "t".repeat(size).into_bytes()
  expect (Processes.command_line(80) is :ok(_)) == is_whole
}

test "an environment is hidden only if every thread's is denied" {
  Fs.denied = ["/proc/70/environ", "/proc/70/task/70/environ"]
  Fs.files["/proc/70/task/71/environ"] = []
  expect Processes.environment(70) == :blank
  Fs.denied.push("/proc/70/task/71/environ")
  expect Processes.environment(70) == :unreadable
}

test "a process that can't be read hasn't necessarily ended" {
  Process.live_pids.push(80)
  expect Processes.status(80) == :hidden
  expect Processes.status(90) == :ended
}

test "a process whose stat makes no sense hasn't ended" {
  Process.live_pids.push(80)
  Fs.files["/proc/80/stat"] = copy each("", "80 (sleep", "80 (sleep) Z 61").bytes
  expect Processes.status(80) == :hidden
}

test "a signal that the system refuses isn't counted as sent" {
  ProcessControl.signal_exact.answer_next(:failed(each(:denied, :invalid)))
  expect Processes.signal(Identity { pid: 70, start_time: 9001 }, :kill) == :refused
}

test "a signal doesn't reach a later process with the same number" {
  Process.live_pids.push(70)
  Process.start_times[70] = 9002
  expect Processes.signal(Identity { pid: 70, start_time: 9001 }, :kill) == :ended
  expect Process.sent_signals.is_empty()
  expect Processes.signal(Identity { pid: 70, start_time: 9002 }, :kill) == :sent
}

test "another namespace's /proc is refused" {
  expect Linux.open() == Linux { group: 70, ignored_signals: 1 }
  Process.own_pid = 42
  expect Linux.open() is none
}

test "knows which signals were ignored at the start" {
  (ignored, bits) = each((SignalKind.int, 2), (:quit, 4), (:term, 16384))
  Fs.files["/proc/self/stat"] = Stat { ..own_stat, ignored_signals: bits }.bytes()
  with Processes = Linux.open() else panic("the fake has a /proc") {
    expect [SignalKind.hup, :int, :quit, :usr1, :term].filter(
      signal => Processes.was_ignored_at_start(signal)
    ) == [ignored]
  }
}

test "a missing /proc is refused, and isn't taken for an empty one" {
  Fs.files.clear()
  expect Linux.open() is none
  expect Processes.list() == :unreadable
}

test "reaps every orphan that has exited" {
  Exec.orphans = [Orphan { pid: 70 }, Orphan { pid: 80, killed_by: 9 }]
  expect Processes.reap_orphans()
  expect not Processes.reap_orphans()
}

test "an orphan that has exited is known by its group until it's reaped" {
  Exec.adopts_orphans = true
  Exec.orphans = [Orphan { pid: 80 }, Orphan { pid: 70 }]
  Fs.files["/proc/70/stat"] = Stat { state: "Z" }.bytes()
  expect Processes.has_exited_orphan(70) == :ok(true)
  expect Processes.has_exited_orphan(61) == :ok(false)
  expect Processes.reap_orphans() and Processes.has_exited_orphan(70) == :ok(false)
}

test "reaping stops in time, even if orphans exit faster than they're reaped" {
  Exec.orphans = List.filled_by(1000, at => Orphan { pid: 100 + at })
  start = Clock.monotonic()
  for tick in 0..=10 { Clock.monotonic.answer_next(start + 100ms * tick) }
  expect Processes.reap_orphans() and Exec.reap.calls.size == 10
}

test "a process is a newborn only if it was missing from a listing a moment ago" {
  sim.set_max_delay(0ms)
  var linux = Linux { group: 70 }
  for new_file in ["/proc/90/stat", "/proc/91/stat"] {
    expect not linux.is_newborn(90)
    with Processes = edit linux { _ = Processes.list() }
    Fs.files[new_file] = []
  }

  expect linux.is_newborn(90) and not linux.is_newborn(80)
  _ = tasks.sleep(10ms)
  expect not linux.is_newborn(90)
}
