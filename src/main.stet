import cli
import io
import system
import ./linux { Linux }
import ./marker { Marker }
import ./suite { Suite }

// Runs a test suite, then stops the background processes that it left behind.
data Options { program: cli.Setting, arguments: cli.Rest }

Options is cli.Cli { program as "COMMAND", arguments as "ARGUMENT" }

// The exit code for this program's own failures, which suites seldom use.
const own_failure: u8 = 125

fn main() -> u8 {
  options = cli.read<Options>("sweep") catch e {
    _ = cli.report(e)
    return own_failure
  }

  if Linux.open() is none {
    return io.report(own_failure, "sweep: /proc is missing, or belongs to another PID namespace")
  }

  marker = Marker.new(Random.bytes(16))
  program = options.program.text()
  suite = Suite.start(program, options.arguments.texts(), marker) catch e {
    return io.report(e.exit_code, "sweep: {program}: {system.unquoted_line(e.message)}")
  }

  suite.wait().exit_code()
}
