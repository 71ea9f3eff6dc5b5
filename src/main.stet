// census [--rank] [--list N] [--tasks N] [FILE]
//
// Reads a radio site, and reports the intermodulation products that land in each receiver, or
// ranks the candidates for a new transmitter by those that they'd add.
import cli
import cores
import io
import system
import ./census { Plan, TaskCount, take_census }
import ./ranking { rank }
import ./report { census_report, ranking_report }
import ./scope { Scope }
import ./site { Site }
import ./site_file { parse_site }
import ./trial { try_candidates }

// Counts the intermodulation products, up to seventh order, that land in each receiver.
// FILE, or else standard input, has lines of `tx NAME HERTZ` and `rx NAME LOW HIGH`.
// A receiver may have any number of passbands, as in `rx NAME LOW HIGH LOW HIGH`.
// A candidate for --rank is `try NAME HERTZ`, or `try NAME HERTZ LOW HIGH` if it has a receiver.
data Options {
  file: cli.File?,
  rank: Bool,  // rank the candidates by the hits that each would add, in place of the census
  list: ListLimit = 10,  // how many of each receiver's or candidate's lowest products to spell out
  tasks: TaskCount?,  // how many tasks share the work (default: one for each core)
}

Options is cli.Cli {
  file as "FILE", list as "-l --list N", tasks as "-t --tasks N"
}

type ListLimit = Int where it >= 0

// The ways that a run can fail. A Text is the message for the user.
type Failure = invalid_site(Text) | read_failed(Text) | write_failed(Text) | interrupted

fn read_site(file: cli.File?) -> Site {
  contents = io.reader_or_stdin(file?.path()).read_all() catch e { fail Failure.read_failed("{e}") }

  parse_site(contents) catch line {
    fail Failure.invalid_site("line {line.number}: {line.problem.message}")
  }
}

fn run(options: Options) {
  // It opens the file that the user named, and parses all that it reads.
  claim before io.reader_or_stdin(path) { path == options.file?.path() }
  claim before parse_site(file) {
    any io.Reader.read_all(_, _) returned contents { contents == file }
  }

  // What's printed is one whole report, on the site that was read.
  claim before census_report(reported, _) {
    any parse_site(_) returned parsed { parsed == reported }
  }

  claim before ranking_report(reported, _) {
    reported.candidates.size > 0 and any parse_site(_) returned parsed { parsed == reported }
  }

  claim if succeeds and not options.rank {
    any census_report(_, _) returned text { io.printed() == text }
  }

  claim if succeeds and options.rank {
    any ranking_report(_, _) returned text { io.printed() == text }
  }

  // Nothing is printed unless the census, or the trial of every candidate, finished.
  claim before io.with_stdout(_) {
    if options.rank { try_candidates returned _ } else { take_census returned _ }
  }

  claim never uses Stdout except [io.with_stdout]

  site = read_site(options.file)
  plan = Plan { task_count: options.tasks else cores.count() }
  output = if options.rank {
    if site.candidates.is_empty() {
      fail Failure.invalid_site("there's no candidate to rank, since the site has no `try` line")
    }

    harms = try_candidates(site, options.list, plan) catch _ { fail Failure.interrupted }
    ranking_report(site, rank(harms))
  } else {
    scope = Scope.whole(site)
    tally = take_census(scope, options.list, plan) catch _ { fail Failure.interrupted }
    census_report(scope.site, tally)
  }

  io.with_stdout(add => add(output)) catch e {
    fail Failure.write_failed("the output is incomplete: {e.text()}")
  }
}

// Prints the message on standard error, with any control characters escaped, and returns the code.
fn report_error(exit_code: u8, message: Str) -> u8 {
  io.report(exit_code, "census: {system.unquoted_line(message)}")
}

fn main() -> u8 {
  // With --help, reading the options ends the program, so that isn't a result.
  claim (result == 0) == (run returned _)
  claim if take_census failed _ or try_candidates failed _ { result == 4 }

  // Apart from the help, one run's report is all that's printed.
  claim run.calls.size <= 1
  claim never uses Stdout except [run, cli.read, cli.report]

  options = cli.read<Options>("census") catch e { return cli.report(e) }
  run(options) catch failure {
    return match failure {
      :invalid_site(message) => report_error(1, message)
      :read_failed(message) => report_error(2, message)
      :write_failed(message) => report_error(3, message)
      :interrupted => report_error(4, "the census was interrupted")
    }
  }

  0
}
