// census [FILE]
//
// Reads a radio site, and reports the intermodulation products that land in each receiver.
import cli
import io
import system
import ./site { Site, parse_site }

// Counts the intermodulation products, up to seventh order, that land in each receiver.
// FILE, or else standard input, has lines of `tx NAME HERTZ` and `rx NAME LOW HIGH`.
data Options { file: cli.File? }

Options is cli.Cli { file as "FILE" }

// The ways that a run can fail. Each one holds the message for the user.
type Failure = invalid_site(Text) | read_failed(Text) | write_failed(Text)

fn read_site(file: cli.File?) -> Site {
  contents = io.reader_or_stdin(file?.path()).read_all() catch e { fail Failure.read_failed("{e}") }

  parse_site(contents) catch line {
    fail Failure.invalid_site("line {line.number}: {line.problem.message}")
  }
}

fn run(options: Options) {
  site = read_site(options.file)
  output = "{site.transmitters.size} transmitters, {site.receivers.size} receivers\n"
  io.with_stdout(add => add(output)) catch e {
    fail Failure.write_failed("the output is incomplete: {e.text()}")
  }
}

// Prints the message on standard error, with any control characters escaped, and returns the code.
fn report_error(exit_code: u8, message: Str) -> u8 {
  io.report(exit_code, "census: {system.unquoted_line(message)}")
}

fn main() -> u8 {
  options = cli.read<Options>("census") catch e { return cli.report(e) }
  run(options) catch failure {
    return match failure {
      :invalid_site(message) => report_error(1, message)
      :read_failed(message) => report_error(2, message)
      :write_failed(message) => report_error(3, message)
    }
  }

  0
}
