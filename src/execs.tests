// Reads a process that keeps starting a program, so that each read of /proc finds it at another
// stage.
import exec { Exec, FakeExec, Scripts }
import system { At, FakeDisk }
import unix { FakeProcess }
import ./fake_machine { our_marker }
import ./fake_stat { Stat }
import ./keep
import ./linux { Linux }
import ./processes { Identity, Processes }
import ./targets

// What Linux does in an exec, in order.
type Stage =
  | running
  // The old program's memory goes in the middle of the read.
  | cut_short
  // If a second thread calls exec, it takes over the first one's number.
  | changing_threads
  | loading
  | has_arguments_only

data Program { arguments: Text, environment: Text }

port Stages {
  next() -> Stage
}

// When these run out, the process stays running.
shared type StageQueue { coming: List<Stage> = [] }

StageQueue is Stages {
  fn next(edit self) -> Stage {
    if @coming.is_empty() { :running } else { @coming.remove(0) }
  }
}

// Process 70, which is at its next stage for each read.
type ExecingProcess { program: Program }

ExecingProcess is Fs {
  fn read(self, at: At, _max_bytes: Int) -> Fs.read {
    :path(path) = at else panic("/proc is read by paths")
    stage = Stages.next()
    name = path.display()
    if name.ends_with("stat") { return :ok(stat(@program, stage).bytes()) }

    is_command = name.ends_with("cmdline")
    whole = if is_command { @program.arguments } else { @program.environment }
    :ok(match stage {
      :running => whole.bytes
      :cut_short => whole.bytes[..whole.size / chunk_size * chunk_size]
      :changing_threads => return :failed(:missing)
      :has_arguments_only if is_command => whole.bytes
      :loading | :has_arguments_only => []
    })
  }

  forward begin,
    write,
    list,
    list_with_stat,
    stat_path,
    prefetch,
    mkdir,
    mkdir_above,
    rename,
    remove
}

const chunk_size = 65536

fn stat(program: Program, stage: Stage) -> Stat {
  middle = 9000 + program.arguments.size
  (code_start, bounds) = match stage {
    :running | :cut_short => (4096, [9000, middle, middle, middle + program.environment.size])
    :changing_threads | :loading => (0, [0, 0, 0, 0])
    :has_arguments_only => (0, [9000, middle, middle, middle])
  }

  Stat { name: "cached", state: "R", code_start, bounds }
}

fn disk() -> FakeDisk {
  var disk = FakeDisk.new()
  disk.files["/proc/70/task/70/stat"] = []
  disk.files["/proc/self/stat"] = Stat { pid: 4242, name: "sweep" }.bytes()
  disk
}

with Fs, Disk, FileInfo, FileControl = disk(),
  Process, ProcessControl = FakeProcess.new(),
  Exec, Scripts = FakeExec.new(),
  Stages = StageQueue {}

// How much comes before the part that matters.
table Bulk    | size: Int {
  none_at_all | 0
  small       | 100
  one_chunk   | 65536
  large       | 70000
}

// Returns `last` after other entries, which make it up to the size of `bulk`.
fn padded(last: Str, bulk: Bulk) -> Text {
  if bulk.size == 0 { last } else { "{"x".repeat(bulk.size - last.size - 1)}\0{last}" }
}

test "an exec never makes a process look as if it had lost its marker, or no longer matched" (
  stages: List<Stage>,
  bulk: Bulk,
  is_marked: Bool,
  is_match: Bool,
) {
  program = Program {
    arguments: padded(if is_match { "cached\0" } else { "helper\0" }, bulk),
    environment: padded(if is_marked { "SWEEP_RUN_aa=1\0" } else { "" }, bulk),
  }

  process = Identity { pid: 70, start_time: 1 }
  is_steady = stages.all(stage => stage == :running)
  linux = Linux.open() else panic("the fake has a /proc")
  with Fs = ExecingProcess { program } {
    with Processes = take linux {
      Stages.coming = stages
      match targets.marking(process, our_marker()) {
        :marked(_) => expect is_marked
        :unmarked => expect not is_marked
        :unreadable => expect false
        :undecided => expect not is_steady
      }

      Stages.coming = stages
      match keep.decide(70, ["cached"]) {
        :kept(_) => expect is_match
        :not_kept => expect not is_match
        :undecided => expect not is_steady
      }
    }
  }
}
