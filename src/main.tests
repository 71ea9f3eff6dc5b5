// Tests the command's input, options and exit codes, by running the real main on a simulated
// machine. The tests in end_to_end/ run it in the same way, and check what it says of a site.
import sim
import tasks
import server/scenarios { CommandResult, run_command, start_command, write_file }
import ./end_to_end/checks { expect_refusal }
import ./helpers { band, file_of, site_of }
import ./site { Passband }

const pair = "tx A 150000000\ntx B 151000000\nrx R 148990000 149010000\n"

// Runs a test's commands on a machine whose file `pair` has that site.
pub fn with_tool(scene: fn()) {
  scenarios.run(main, autostart: false, files: [("pair", pair)], scene)
}

const pair_report = """
  Examined 56 products of 2 transmitters, up to order 7.

  Receiver R, 148,990,000 to 149,010,000 Hz: 1 product
    order     1  2  3  4  5  6  7  total
    products  0  0  1  0  0  0  0      1
    with A    0  0  1  0  0  0  0      1
    with B    0  0  1  0  0  0  0      1

    order 3  149,000,000 Hz  2*A - B

  """

test "the site comes from a file or from standard input" with scenarios {
  with_tool(() => {
    expected = CommandResult { stdout: pair_report }
    expect run_command("pair") == expected
    expect run_command("", input: pair) == expected
  })
}

test "a file may have a byte-order mark, tabs, comments, CR LF and no last line end"
    with scenarios {
  wide = "\u{6d88}\u{9632}"
  site = "\u{feff}# Hilltop\r\ntx\t{wide} 154280000#east mast\r\n\r\n"
    + "  tx D*Star 155340000\r\nrx D*Star 153212500 153227500"
  expected = """
    Examined 56 products of 2 transmitters, up to order 7.

    Receiver D*Star, 153,212,500 to 153,227,500 Hz: 1 product
      order        1  2  3  4  5  6  7  total
      products     0  0  1  0  0  0  0      1
      with {wide}    0  0  1  0  0  0  0      1
      with D*Star  0  0  1  0  0  0  0      1

      order 3  153,220,000 Hz  2*{wide} - D*Star

    """
  with_tool(() => {
    write_file("site.txt", site)
    expect run_command("site.txt") == CommandResult { stdout: expected }
  })
}

test "the number of tasks doesn't change the report, and can't be 0" with scenarios {
  with_tool(() => {
    for count in [1, 3, 1000] {
      expect run_command("--tasks {count} pair") == CommandResult { stdout: pair_report }
    }

    for arguments in ["--tasks 0 pair", "--tasks 0"] {
      refused = run_command(arguments, input: "tx A 100\n")
      expect refused.exit_code == 2 and refused.stdout == "" and refused.stderr.contains("--tasks")
    }
  })
}

test "the report doesn't depend on the order in which tasks run" with scenarios {
  with_tool(() => {
    result = simulate(only: [], () => run_command("--tasks 3 pair"))
    expect result == CommandResult { stdout: pair_report }
  })
}

test "the help gives the file's format" with scenarios {
  with_tool(() => {
    help = run_command("--help").stdout
    expect help.contains("`rx NAME LOW HIGH`") and help.contains("`rx NAME LOW HIGH LOW HIGH`")
    expect help.contains("`try NAME HERTZ`") and help.contains("`try NAME HERTZ LOW HIGH`")
    expect help.contains("--rank")
  })
}

test "a site with a wrong line gets no report" with scenarios {
  with_tool(() => {
    expect_refusal("{pair}tx C 152.5\n", 4, "a frequency must be whole hertz, in digits only")
  })
}

test "a file that can't be read gets no report" with scenarios {
  with_tool(() => {
    expect run_command("x")
      == CommandResult { exit_code: 2, stderr: "census: \"x\": no such file or folder\n" }
  })
}

test "a reader that goes away ends the tool with 141" with scenarios {
  with_tool(() => {
    process = start_command("pair")
    process.close_output()
    expect process.wait_for_exit(1m) == 141
  })
}

// Runs main, and cancels it once the other tasks have had that many turns.
fn main_canceled_after(turns: Int) -> u8 {
  tasks.cancel_when(main, () => for _ in 0..turns { _ = tasks.yield_now() })
}

test "a census that's cut short exits with 4, and prints no report" with scenarios {
  sim.set_max_delay(0ms)  // So the site is read at once, and the cancel comes in the census.
  site = file_of(site_of([2, 3, 5, 7, 11], [[band(0, 99)]]))  // Each of its 30 shares takes a turn.
  turns = each(5, 10, 20)
  scenarios.run(() => main_canceled_after(turns), autostart: false, () => {
    expect run_command("--tasks 1", input: site)
      == CommandResult { exit_code: 4, stderr: "census: the census was interrupted\n" }
  })
}

test "a ranking that's cut short exits with 4, and prints nothing" with scenarios {
  sim.set_max_delay(0ms)

  // The repeater's band takes 30 shares, and then each candidate takes 42.
  candidates: List<(Int, Passband?)> = [(13_000, band(1000, 9000)), (17_000, none)]
  site = file_of(site_of([2000, 3000, 5000, 7000, 11_000], [[band(0, 99_000)]], candidates))
  turns = each(5, 20, 60, 110)
  scenarios.run(() => main_canceled_after(turns), autostart: false, () => {
    expect run_command("--rank --tasks 1", input: site)
      == CommandResult { exit_code: 4, stderr: "census: the census was interrupted\n" }
  })
}
