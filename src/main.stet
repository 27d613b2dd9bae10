import cli
import io
import system
import ./linux { Linux }
import ./marker { Marker }
import ./processes { Processes }
import ./report
import ./suite { Suite }
import ./survey { Run }
import ./sweep { Sweep }
import ./targets

// No signal goes to a process that was found in /proc without the checks in signal_if_marked.
claim never uses Processes.signal except [targets.signal_if_marked]

// Runs a test suite, then stops the background processes that it left behind.
data Options {
  grace: Grace = 3s,  // how long a process gets to exit before it's killed
  program: cli.Setting,
  arguments: cli.Rest,
}

Options is cli.Cli {
  grace as "-g --grace TIME", program as "COMMAND", arguments as "ARGUMENT"
}

type Grace = Duration where it >= 0s, "can't be negative"

// The exit code for this program's own failures, which suites seldom use.
const own_failure: u8 = 125

fn run_and_sweep(options: Options) -> u8 {
  run = Run.begin(Marker.new(Random.bytes(16)))
    else return io.report(own_failure, "sweep: /proc can't be listed")
  program = options.program.text()
  suite = Suite.start(program, options.arguments.texts(), run.marker) catch e {
    return io.report(e.exit_code, "sweep: {program}: {system.unquoted_line(e.message)}")
  }

  ending = suite.wait()
  var sweep = Sweep.new(run, options.grace)
  outcome = sweep.stop_stragglers()

  // Nothing is printed any sooner, so that a closed or full pipe can't get in the sweep's way.
  for line in report.lines(outcome) { io.print_error("sweep: {line}") }
  ending.exit_code()
}

fn main() -> u8 {
  options = cli.read<Options>("sweep") catch e {
    _ = cli.report(e)
    return own_failure
  }

  linux = Linux.open() else return io.report(
    own_failure,
    "sweep: /proc is missing, or belongs to another PID namespace",
  )
  with Processes = linux { run_and_sweep(options) }
}
