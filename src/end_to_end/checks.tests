// What the tests in this folder share. Each check runs the tool, so it goes inside with_tool.
import server/scenarios { CommandResult, run_command }
import ../helpers { file_of }
import ../model_report { expected_lines, expected_ranking_lines, single_spaced }
import ../site { Site }

// The three transmitters of README.md's examples.
pub const hilltop = "tx Fire 154280000\ntx Medic 155340000\ntx Sheriff 156400000"

// Checks every line of the census against the model's, or of the ranking if the arguments have
// --rank.
pub fn expect_model_report(arguments: Str, site: Site, list_limit: Size) {
  expected = if arguments.contains("--rank") {
    expected_ranking_lines(site, list_limit)
  } else {
    expected_lines(site, list_limit)
  }

  result = run_command(arguments, input: file_of(site))
  expect result.exit_code == 0 and result.stderr == ""
  expect single_spaced(result.stdout) == expected
}

// Checks that a site is refused at that line, and with that message, with or without --rank.
pub fn expect_refusal(site: Str, line_number: Int, message: Str) {
  for arguments in ["", "--rank"] {
    expect run_command(arguments, input: site)
      == CommandResult { exit_code: 1, stderr: "census: line {line_number}: {message}\n" }
  }
}
