// These tests run the real main on a simulated machine.
import sim
import tasks
import server/scenarios { CommandResult, run_command, start_command }
import ./helpers { CrowdedSite, file_of, site_of }
import ./model_report { expected_lines, single_spaced }

const pair = "tx A 150000000\ntx B 151000000\nrx R 148990000 149010000\n"

// Runs a test's commands on a machine whose file `pair` has that site.
fn with_tool(scene: fn()) {
  scenarios.run(main, autostart: false, files: [("pair", pair)], scene)
}

const pair_report = """
  Examined 56 products of 2 transmitters, up to order 7.

  Receiver R, 148,990,000 to 149,010,000 Hz: 1 product
    order     1  2  3  4  5  6  7  total
    products  0  0  1  0  0  0  0      1
    with A    0  0  1  0  0  0  0      1
    with B    0  0  1  0  0  0  0      1

    order 3  149,000,000 Hz  2*A - B

  """

test "the site comes from a file or from standard input" with scenarios {
  with_tool(() => {
    expected = CommandResult { stdout: pair_report }
    expect run_command("pair") == expected
    expect run_command("", input: pair) == expected
  })
}

test "the number of tasks doesn't change the report, and can't be 0" with scenarios {
  with_tool(() => {
    for count in [1, 3, 1000] {
      expect run_command("--tasks {count} pair") == CommandResult { stdout: pair_report }
    }

    refused = run_command("--tasks 0 pair")
    expect refused.exit_code == 2 and refused.stdout == "" and refused.stderr.contains("--tasks")
  })
}

test "a carrier that takes no part has no row, and a clear receiver has no table" with scenarios {
  site = "tx A 1000\ntx B 1000003\nrx Harmonics 1000 3000\nrx Clear 1 2\n"
  expected = """
    Examined 56 products of 2 transmitters, up to order 7.

    Receiver Harmonics, 1,000 to 3,000 Hz: 3 products
      order     1  2  3  4  5  6  7  total
      products  1  1  1  0  0  0  0      3
      with A    1  1  1  0  0  0  0      3

      order 1  1,000 Hz  A
      order 2  2,000 Hz  2*A
      order 3  3,000 Hz  3*A

    Receiver Clear, 1 to 2 Hz: 0 products

    """
  with_tool(() => {
    expect run_command("", input: site) == CommandResult { stdout: expected }
  })
}

test "--list limits the products that are spelled out, and not the counts" with scenarios {
  site = "tx A 100\ntx B 130\ntx C 1000\nrx R 1 70\n"
  counts = """
    Examined 287 products of 3 transmitters, up to order 7.

    Receiver R, 1 to 70 Hz: 5 products
      order     1  2  3  4  5  6  7  total
      products  0  1  1  1  1  0  1      5
      with A    0  1  1  1  1  0  1      5
      with B    0  1  1  1  1  0  1      5

    """
  listed = """

      order 2  30 Hz  B - A
      order 3  70 Hz  2*A - B
      order 4  60 Hz  2*B - 2*A
      and 2 more

    """
  with_tool(() => {
    expect run_command("--list 0", input: site) == CommandResult { stdout: counts }
    expect run_command("--list 3", input: site) == CommandResult { stdout: counts + listed }
    expect run_command("--list -1", input: site).exit_code == 2
  })
}

fn expect_model_report(arguments: Str, site: Site, list_limit: Size) {
  result = run_command(arguments, input: file_of(site))
  expect result.exit_code == 0 and result.stderr == ""
  expect single_spaced(result.stdout) == expected_lines(site, list_limit)
}

test "every line of the report is the model's" (crowded: CrowdedSite, limit: u8) with scenarios {
  with_tool(() => expect_model_report("-l {limit} -t 3", crowded.site(), limit))
}

test "a list may be one short of the products, or have room for them all" with scenarios {
  site = site_of([100, 130, 1000], [(1, 70)])  // Five products land.
  with_tool(() => {
    for limit in [1, 4, 5, 6] { expect_model_report("--list {limit}", site, limit) }
    expect_model_report("--list {Int.max_value()}", site, 5)
  })
}

// Thousands land in the first band, and only products of order 7 in the second.
test "a site of eight carriers gets the model's report, with ten listed by default" with scenarios {
  carriers = List.filled_by(8, index => 1000 + index)
  site = site_of(carriers, [(900, 1100), (7021, 7022)])
  with_tool(() => {
    expect_model_report("", site, 10)
    expect_model_report("--list 1000", site, 1000)
  })
}

test "a site may have no transmitters, or no receivers" with scenarios {
  with_tool(() => {
    expect run_command("", input: "rx R 0 9").stdout
      == "Examined 0 products of 0 transmitters, up to order 7.\n\nReceiver R, 0 to 9 Hz: 0 products\n"
    expect run_command("", input: "tx A 9").stdout
      == "Examined 7 products of 1 transmitter, up to order 7.\n"
  })
}

test "a site that can't be read in full gets no report" with scenarios {
  with_tool(() => {
    expect run_command("", input: "{pair}tx C 152.5\n") == CommandResult {
      exit_code: 1,
      stderr: "census: line 4: a frequency must be whole hertz, in digits only\n",
    }

    expect run_command("x")
      == CommandResult { exit_code: 2, stderr: "census: \"x\": no such file or folder\n" }
  })
}

test "a transmitter can't be named like another's harmonic" with scenarios {
  // Both 170 Hz and 977 Hz would be put down to `2*A - B`.
  site = "tx A 100\ntx 2*A 1007\ntx B 30\nrx R 170 170\nrx S 977 977\n"
  with_tool(() => {
    refused = run_command("", input: site)
    expect refused.stdout == "" and refused.exit_code == 1 and refused.stderr.contains("line 2:")
  })
}

test "a census checks the candidates' lines, and otherwise ignores them" with scenarios {
  expected = """
    Examined 56 products of 2 transmitters, up to order 7.

    Receiver R, 70 to 70 Hz: 1 product
      order     1  2  3  4  5  6  7  total
      products  0  0  1  0  0  0  0      1
      with A    0  0  1  0  0  0  0      1
      with B    0  0  1  0  0  0  0      1

      order 3  70 Hz  2*A - B

    """
  with_tool(() => {
    expect run_command("", input: "tx A 100\ntx B 130\nrx R 70 70\ntry C 70 30 30\n")
      == CommandResult { stdout: expected }

    expect run_command("", input: "tx A 100\ntry B 130 70\n") == CommandResult {
      exit_code: 1,
      stderr: "census: line 2: expected `try NAME HERTZ` or `try NAME HERTZ LOW HIGH`\n",
    }
  })
}

test "the report doesn't depend on the order in which tasks run" with scenarios {
  with_tool(() => {
    result = simulate(only: [], () => run_command("--tasks 3 pair"))
    expect result == CommandResult { stdout: pair_report }
  })
}

// Runs main, and cancels it once the other tasks have had that many turns.
fn main_canceled_after(turns: Int) -> u8 {
  tasks.cancel_when(main, () => for _ in 0..turns { _ = tasks.yield_now() })
}

test "a census that's cut short exits with 4, and prints no report" with scenarios {
  sim.set_max_delay(0ms)  // So the site is read at once, and the cancel comes in the census.
  site = file_of(site_of([2, 3, 5, 7, 11], [(0, 99)]))  // Each of its 30 shares takes a turn.
  turns = each(5, 10, 20)
  scenarios.run(() => main_canceled_after(turns), autostart: false, () => {
    expect run_command("--tasks 1", input: site)
      == CommandResult { exit_code: 4, stderr: "census: the census was interrupted\n" }
  })
}

test "the help gives the file's format" with scenarios {
  with_tool(() => {
    expect run_command("--help").stdout.contains("rx NAME LOW HIGH")
  })
}

test "a reader that goes away ends the tool with 141" with scenarios {
  with_tool(() => {
    process = start_command("pair")
    process.close_output()
    expect process.wait_for_exit(1m) == 141
  })
}
