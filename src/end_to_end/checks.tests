// The checks that the tests in this folder share. Each runs the tool, so it goes inside with_tool.
import server/scenarios { run_command }
import ../helpers { file_of }
import ../model_report { expected_lines, expected_ranking_lines, single_spaced }
import ../site { Site }

pub fn expect_model_report(arguments: Str, site: Site, list_limit: Size) {
  result = run_command(arguments, input: file_of(site))
  expect result.exit_code == 0 and result.stderr == ""
  expect single_spaced(result.stdout) == expected_lines(site, list_limit)
}

pub fn expect_model_ranking(arguments: Str, site: Site, list_limit: Size) {
  result = run_command("--rank {arguments}", input: file_of(site))
  expect result.exit_code == 0 and result.stderr == ""
  expect single_spaced(result.stdout) == expected_ranking_lines(site, list_limit)
}

// Checks that a site is refused at that line, and for that reason, with or without --rank.
pub fn expect_refusal(site: Str, line_number: Int, reason: Str) {
  for arguments in ["", "--rank"] {
    refused = run_command(arguments, input: site)
    expect refused.exit_code == 1 and refused.stdout == ""
    expect refused.stderr.contains("line {line_number}:") and refused.stderr.contains(reason)
  }
}
