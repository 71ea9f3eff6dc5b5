// These tests run the real main on a simulated machine.
import server/scenarios { CommandResult, run_command, start_command }

const pair = "tx A 150000000\ntx B 151000000\nrx R 148990000 149010000\n"

// Runs a test's commands on a machine whose file `pair` has that site.
fn with_tool(scene: fn()) {
  scenarios.run(main, autostart: false, files: [("pair", pair)], scene)
}

test "the site comes from a file or from standard input" with scenarios {
  with_tool(() => {
    expected = CommandResult { stdout: "2 transmitters, 1 receivers\n" }
    expect run_command("pair") == expected
    expect run_command("", input: pair) == expected
  })
}

test "a site that can't be read in full gets no report" with scenarios {
  with_tool(() => {
    expect run_command("", input: "{pair}tx C 152.5\n") == CommandResult {
      exit_code: 1,
      stderr: "census: line 4: a frequency must be whole hertz, in digits only\n",
    }

    expect run_command("x")
      == CommandResult { exit_code: 2, stderr: "census: \"x\": no such file or folder\n" }
  })
}

test "the help gives the file's format" with scenarios {
  with_tool(() => {
    expect run_command("--help").stdout.contains("rx NAME LOW HIGH")
  })
}

test "a reader that goes away ends the tool with 141" with scenarios {
  with_tool(() => {
    process = start_command("pair")
    process.close_output()
    expect process.wait_for_exit(1m) == 141
  })
}
