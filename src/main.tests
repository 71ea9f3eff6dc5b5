// These tests run the real main on a simulated machine.
import random
import sim
import tasks
import unicode
import server/scenarios { CommandResult, run_command, start_command }
import ./helpers {
  CrowdedSite, CrowdedTrial, Slack, file_of, raised, receiver_of, site_of, with_tries,
}
import ./model
import ./model_report {
  expected_lines, expected_ranking_lines, right_to_left_blocks, single_spaced,
}

const pair = "tx A 150000000\ntx B 151000000\nrx R 148990000 149010000\n"

// Runs a test's commands on a machine whose file `pair` has that site.
fn with_tool(scene: fn()) {
  scenarios.run(main, autostart: false, files: [("pair", pair)], scene)
}

const pair_report = """
  Examined 56 products of 2 transmitters, up to order 7.

  Receiver R, 148,990,000 to 149,010,000 Hz: 1 product
    order     1  2  3  4  5  6  7  total
    products  0  0  1  0  0  0  0      1
    with A    0  0  1  0  0  0  0      1
    with B    0  0  1  0  0  0  0      1

    order 3  149,000,000 Hz  2*A - B

  """

test "the site comes from a file or from standard input" with scenarios {
  with_tool(() => {
    expected = CommandResult { stdout: pair_report }
    expect run_command("pair") == expected
    expect run_command("", input: pair) == expected
  })
}

test "the number of tasks doesn't change the report, and can't be 0" with scenarios {
  with_tool(() => {
    for count in [1, 3, 1000] {
      expect run_command("--tasks {count} pair") == CommandResult { stdout: pair_report }
    }

    refused = run_command("--tasks 0 pair")
    expect refused.exit_code == 2 and refused.stdout == "" and refused.stderr.contains("--tasks")
  })
}

test "a carrier that takes no part has no row, and a clear receiver has no table" with scenarios {
  site = "tx A 1000\ntx B 1000003\nrx Harmonics 1000 3000\nrx Clear 1 2\n"
  expected = """
    Examined 56 products of 2 transmitters, up to order 7.

    Receiver Harmonics, 1,000 to 3,000 Hz: 3 products
      order     1  2  3  4  5  6  7  total
      products  1  1  1  0  0  0  0      3
      with A    1  1  1  0  0  0  0      3

      order 1  1,000 Hz  A
      order 2  2,000 Hz  2*A
      order 3  3,000 Hz  3*A

    Receiver Clear, 1 to 2 Hz: 0 products

    """
  with_tool(() => {
    expect run_command("", input: site) == CommandResult { stdout: expected }
  })
}

test "--list limits the products that are spelled out, and not the counts" with scenarios {
  site = "tx A 100\ntx B 130\ntx C 1000\nrx R 1 70\n"
  counts = """
    Examined 287 products of 3 transmitters, up to order 7.

    Receiver R, 1 to 70 Hz: 5 products
      order     1  2  3  4  5  6  7  total
      products  0  1  1  1  1  0  1      5
      with A    0  1  1  1  1  0  1      5
      with B    0  1  1  1  1  0  1      5

    """
  listed = """

      order 2  30 Hz  B - A
      order 3  70 Hz  2*A - B
      order 4  60 Hz  2*B - 2*A
      and 2 more

    """
  with_tool(() => {
    expect run_command("--list 0", input: site) == CommandResult { stdout: counts }
    expect run_command("--list 3", input: site) == CommandResult { stdout: counts + listed }
    expect run_command("--list -1", input: site).exit_code == 2
  })
}

fn expect_model_report(arguments: Str, site: Site, list_limit: Size) {
  result = run_command(arguments, input: file_of(site))
  expect result.exit_code == 0 and result.stderr == ""
  expect single_spaced(result.stdout) == expected_lines(site, list_limit)
}

test "every line of the report is the model's" (crowded: CrowdedSite, slack: Slack, limit: u8)
    with scenarios {
  with_tool(() => expect_model_report("-l {limit} -t 3", raised(crowded.site(), slack), limit))
}

test "a list may be one short of the products, or have room for them all" with scenarios {
  site = site_of([100, 130, 1000], [(1, 70)])  // Five products land.
  with_tool(() => {
    for limit in [1, 4, 5, 6] { expect_model_report("--list {limit}", site, limit) }
    expect_model_report("--list {Int.max_value()}", site, 5)
  })
}

// Thousands land in the first band, and only products of order 7 in the second.
test "a site of eight carriers gets the model's report, with ten listed by default" with scenarios {
  carriers = List.filled_by(8, index => 1000 + index)
  site = site_of(carriers, [(900, 1100), (7021, 7022)])
  with_tool(() => {
    expect_model_report("", site, 10)
    expect_model_report("--list 1000", site, 1000)
  })
}

test "a site may have no transmitters, or no receivers" with scenarios {
  with_tool(() => {
    expect run_command("", input: "rx R 0 9").stdout
      == "Examined 0 products of 0 transmitters, up to order 7.\n\nReceiver R, 0 to 9 Hz: 0 products\n"
    expect run_command("", input: "tx A 9").stdout
      == "Examined 7 products of 1 transmitter, up to order 7.\n"
  })
}

test "a site that can't be read in full gets no report" with scenarios {
  with_tool(() => {
    expect run_command("", input: "{pair}tx C 152.5\n") == CommandResult {
      exit_code: 1,
      stderr: "census: line 4: a frequency must be whole hertz, in digits only\n",
    }

    expect run_command("x")
      == CommandResult { exit_code: 2, stderr: "census: \"x\": no such file or folder\n" }
  })
}

test "a transmitter can't be named like another's harmonic" with scenarios {
  // Both 170 Hz and 977 Hz would be put down to `2*A - B`.
  site = "tx A 100\ntx 2*A 1007\ntx B 30\nrx R 170 170\nrx S 977 977\n"
  with_tool(() => {
    refused = run_command("", input: site)
    expect refused.stdout == "" and refused.exit_code == 1 and refused.stderr.contains("line 2:")
  })
}

test "a census checks the candidates' lines, and otherwise ignores them" with scenarios {
  expected = """
    Examined 56 products of 2 transmitters, up to order 7.

    Receiver R, 7,000 to 7,000 Hz: 1 product
      order     1  2  3  4  5  6  7  total
      products  0  0  1  0  0  0  0      1
      with A    0  0  1  0  0  0  0      1
      with B    0  0  1  0  0  0  0      1

      order 3  7,000 Hz  2*A - B

    """
  with_tool(() => {
    expect run_command("", input: "tx A 10000\ntx B 13000\nrx R 7000 7000\ntry C 7000 3000 3000\n")
      == CommandResult { stdout: expected }

    expect run_command("", input: "tx A 100\ntry B 130 70\n") == CommandResult {
      exit_code: 1,
      stderr: "census: line 2: expected `try NAME HERTZ` or `try NAME HERTZ LOW HIGH`\n",
    }
  })
}

test "the report doesn't depend on the order in which tasks run" with scenarios {
  with_tool(() => {
    result = simulate(only: [], () => run_command("--tasks 3 pair"))
    expect result == CommandResult { stdout: pair_report }
  })
}

// Runs main, and cancels it once the other tasks have had that many turns.
fn main_canceled_after(turns: Int) -> u8 {
  tasks.cancel_when(main, () => for _ in 0..turns { _ = tasks.yield_now() })
}

test "a census that's cut short exits with 4, and prints no report" with scenarios {
  sim.set_max_delay(0ms)  // So the site is read at once, and the cancel comes in the census.
  site = file_of(site_of([2, 3, 5, 7, 11], [(0, 99)]))  // Each of its 30 shares takes a turn.
  turns = each(5, 10, 20)
  scenarios.run(() => main_canceled_after(turns), autostart: false, () => {
    expect run_command("--tasks 1", input: site)
      == CommandResult { exit_code: 4, stderr: "census: the census was interrupted\n" }
  })
}

test "--rank gives a table of the candidates, and then each one's new hits" with scenarios {
  site = """
    tx Fire 154280000
    tx Medic 155340000
    tx Sheriff 156400000
    rx Utility 153212500 153227500
    rx Marine 156787500 156812500
    try Ch1 153750000
    try Ch2 151115000 151707500 151722500
    try Ch3 158745000 157452500 157467500

    """
  expected = """
    Ranked 3 candidates for a site of 3 transmitters, up to order 7.

      rank  candidate  1  2  3  4  5  6  7  total
         1  Ch2        0  0  0  0  0  0  0      0
         2  Ch1        0  0  1  0  1  0  2      4
         3  Ch3        0  0  2  0  1  0  1      4

    Candidate Ch2, 151,115,000 Hz, receiving 151,707,500 to 151,722,500 Hz: 0 new hits

    Candidate Ch1, 153,750,000 Hz: 4 new hits
      order       1  2  3  4  5  6  7  total
      in Utility  0  0  1  0  1  0  2      4

      order 3  153,220,000 Hz  in Utility  2*Ch1 - Fire
      order 5  153,220,000 Hz  in Utility  Sheriff + 2*Ch1 - 2*Medic
      and 2 more

    Candidate Ch3, 158,745,000 Hz, receiving 157,452,500 to 157,467,500 Hz: 4 new hits
      order   1  2  3  4  5  6  7  total
      in Ch3  0  0  2  0  1  0  1      4

      order 3  157,460,000 Hz  in Ch3  Medic + Sheriff - Fire
      order 3  157,460,000 Hz  in Ch3  2*Sheriff - Medic
      and 2 more

    """
  scenarios.run(main, autostart: false, files: [("hilltop.txt", site)], () => {
    expect run_command("--rank --list 2 hilltop.txt") == CommandResult { stdout: expected }
  })
}

test "a ranking goes by the lowest order, and equals share a rank" with scenarios {
  site = """
    tx A 1000
    rx R 900 900
    rx S 5200 5200
    try Near 1100
    try P 1013
    try Q 1126
    try Single 1900
    try Far 1300

    """
  expected = """
    Ranked 5 candidates for a site of 1 transmitter, up to order 7.

      rank  candidate  1  2  3  4  5  6  7  total
         1  P          0  0  0  0  0  0  0      0
         1  Q          0  0  0  0  0  0  0      0
         3  Far        0  0  0  1  0  1  0      2
         4  Near       0  0  1  0  1  0  0      2
         5  Single     0  1  0  0  0  0  0      1

    Candidate P, 1,013 Hz: 0 new hits

    Candidate Q, 1,126 Hz: 0 new hits

    Candidate Far, 1,300 Hz: 2 new hits
      order  1  2  3  4  5  6  7  total
      in R   0  0  0  0  0  1  0      1
      in S   0  0  0  1  0  0  0      1

      order 4  5,200 Hz  in S  4*Far
      and 1 more

    Candidate Near, 1,100 Hz: 2 new hits
      order  1  2  3  4  5  6  7  total
      in R   0  0  1  0  0  0  0      1
      in S   0  0  0  0  1  0  0      1

      order 3  900 Hz  in R  2*A - Near
      and 1 more

    Candidate Single, 1,900 Hz: 1 new hit
      order  1  2  3  4  5  6  7  total
      in R   0  1  0  0  0  0  0      1

      order 2  900 Hz  in R  Single - A

    """
  with_tool(() => {
    expect run_command("--rank --list 1", input: site) == CommandResult { stdout: expected }
  })
}

test "a product in two receivers is two hits" with scenarios {
  site = "try Twin 10 # same as A\nrx Low 0 10\ntx A 10\nrx Ten 10 10\n"
  expected = """
    Ranked 1 candidate for a site of 1 transmitter, up to order 7.

      rank  candidate  1  2  3  4  5  6  7  total
         1  Twin       2  0  4  0  4  0  4     14

    Candidate Twin, 10 Hz: 14 new hits
      order   1  2  3  4  5  6  7  total
      in Low  1  0  2  0  2  0  2      7
      in Ten  1  0  2  0  2  0  2      7

      order 1  10 Hz  in Low  Twin
      order 1  10 Hz  in Ten  Twin
      order 3  10 Hz  in Low  2*A - Twin
      order 3  10 Hz  in Ten  2*A - Twin
      and 10 more

    """
  with_tool(() => {
    expect run_command("--rank --list 4 --tasks 3", input: site)
      == CommandResult { stdout: expected }
  })
}

test "candidates need no transmitters or receivers, and --list 0 leaves the hits out"
    with scenarios {
  site = "try Bad 1000 2000 3000\ntry Good 1000 2001 2999\n"
  expected = """
    Ranked 2 candidates for a site of 0 transmitters, up to order 7.

      rank  candidate  1  2  3  4  5  6  7  total
         1  Good       0  0  0  0  0  0  0      0
         2  Bad        0  1  1  0  0  0  0      2

    Candidate Good, 1,000 Hz, receiving 2,001 to 2,999 Hz: 0 new hits

    Candidate Bad, 1,000 Hz, receiving 2,000 to 3,000 Hz: 2 new hits
      order   1  2  3  4  5  6  7  total
      in Bad  0  1  1  0  0  0  0      2

    """
  with_tool(() => {
    expect run_command("--rank --list 0", input: site) == CommandResult { stdout: expected }
  })
}

fn expect_model_ranking(arguments: Str, site: Site, list_limit: Size) {
  result = run_command("--rank {arguments}", input: file_of(site))
  expect result.exit_code == 0 and result.stderr == ""
  expect single_spaced(result.stdout) == expected_ranking_lines(site, list_limit)
}

test "every line of the ranking is the model's" (trial: CrowdedTrial, slack: Slack, limit: u8)
    with scenarios {
  with_tool(() => expect_model_ranking("-l {limit} -t 3", raised(trial.site(), slack), limit))
}

test "a ranking has commas in its counts, and lists ten hits by default" with scenarios {
  site = site_of(List.filled_by(5, index => 1000 + index), [(900, 1100), (1, 9)])
  with_tool(() => expect_model_ranking("", with_tries(site, [(1005, (1, 3100)), (77, none)]), 10))
}

test "a site with a wrong line or no candidate gets no ranking" with scenarios {
  with_tool(() => {
    expect run_command("--rank", input: "try A 100\ntx B 130\nrx A 70 70\n")
      == CommandResult { exit_code: 1, stderr: "census: line 3: the name is already in use\n" }

    for site in ["tx A 100\nrx R 70 70\n", "# try A 100\n", ""] {
      expect run_command("--rank", input: site) == CommandResult {
        exit_code: 1,
        stderr: "census: there's no candidate to rank, since the site has no `try` line\n",
      }
    }
  })
}

test "a ranking that's cut short exits with 4, and prints nothing" with scenarios {
  sim.set_max_delay(0ms)

  // The repeater's band takes 30 shares, and then each candidate takes 42.
  built = site_of([2000, 3000, 5000, 7000, 11_000], [(0, 99_000)])
  site = file_of(with_tries(built, [(13_000, (1000, 9000)), (17_000, none)]))
  turns = each(5, 20, 60, 110)
  scenarios.run(() => main_canceled_after(turns), autostart: false, () => {
    expect run_command("--rank --tasks 1", input: site)
      == CommandResult { exit_code: 4, stderr: "census: the census was interrupted\n" }
  })
}

test "a receiver has one section for all of its passbands" with scenarios {
  site = """
    tx Fire 154280000
    tx Medic 155340000
    tx Sheriff 156400000
    rx Scan 153212500 153227500 157452500 157467500
    rx Watch 156787500 156812500 157087500 157112500

    """
  expected = """
    Examined 287 products of 3 transmitters, up to order 7.

    Receiver Scan, 153,212,500 to 153,227,500 Hz and 157,452,500 to 157,467,500 Hz: 8 products
      order         1  2  3  4  5  6  7  total
      products      0  0  4  0  2  0  2      8
      with Fire     0  0  3  0  1  0  2      6
      with Medic    0  0  4  0  2  0  2      8
      with Sheriff  0  0  3  0  1  0  2      6

      order 3  153,220,000 Hz  2*Fire - Medic
      order 3  153,220,000 Hz  Fire + Medic - Sheriff
      order 3  157,460,000 Hz  Medic + Sheriff - Fire
      order 3  157,460,000 Hz  2*Sheriff - Medic
      order 5  153,220,000 Hz  3*Medic - 2*Sheriff
      order 5  157,460,000 Hz  3*Medic - 2*Fire
      order 7  153,220,000 Hz  3*Fire + Sheriff - 3*Medic
      order 7  157,460,000 Hz  Fire + 3*Sheriff - 3*Medic

    Receiver Watch, 156,787,500 to 156,812,500 Hz and 157,087,500 to 157,112,500 Hz: 0 products

    """
  scenarios.run(main, autostart: false, files: [("hilltop.txt", site)], () => {
    expect run_command("hilltop.txt") == CommandResult { stdout: expected }
  })
}

test "a heading has the passbands as written, and --list limits the whole receiver" with scenarios {
  site = """
    tx Fire 154280000
    tx Medic 155340000
    tx Sheriff 156400000
    rx Scan 158512500 158527500 153212500 153227500 157452500 157467500
    rx Utility 152152500 152167500

    """
  expected = """
    Examined 287 products of 3 transmitters, up to order 7.

    Receiver Scan, 158,512,500 to 158,527,500 Hz and 153,212,500 to 153,227,500 Hz and 157,452,500 to 157,467,500 Hz: 12 products
      order         1  2  3  4  5  6  7  total
      products      0  0  5  0  4  0  3     12
      with Fire     0  0  4  0  2  0  3      9
      with Medic    0  0  4  0  4  0  3     11
      with Sheriff  0  0  4  0  3  0  2      9

      order 3  153,220,000 Hz  2*Fire - Medic
      order 3  153,220,000 Hz  Fire + Medic - Sheriff
      order 3  157,460,000 Hz  Medic + Sheriff - Fire
      and 9 more

    Receiver Utility, 152,152,500 to 152,167,500 Hz: 4 products
      order         1  2  3  4  5  6  7  total
      products      0  0  1  0  2  0  1      4
      with Fire     0  0  1  0  2  0  0      3
      with Medic    0  0  0  0  2  0  1      3
      with Sheriff  0  0  1  0  1  0  1      3

      order 3  152,160,000 Hz  2*Fire - Sheriff
      order 5  152,160,000 Hz  3*Fire - 2*Medic
      order 5  152,160,000 Hz  Fire + 2*Medic - 2*Sheriff
      and 1 more

    """
  with_tool(() => {
    expect run_command("--list 3 --tasks 7", input: site) == CommandResult { stdout: expected }
  })
}

test "every passband includes its edges, and a gap has no products" with scenarios {
  site = """
    tx A 1000
    rx Edges 2000 2000 3001 3999 5000 6000
    rx Gap 1001 1999 2001 2999

    """
  expected = """
    Examined 7 products of 1 transmitter, up to order 7.

    Receiver Edges, 2,000 to 2,000 Hz and 3,001 to 3,999 Hz and 5,000 to 6,000 Hz: 3 products
      order     1  2  3  4  5  6  7  total
      products  0  1  0  0  1  1  0      3
      with A    0  1  0  0  1  1  0      3

      order 2  2,000 Hz  2*A
      order 5  5,000 Hz  5*A
      order 6  6,000 Hz  6*A

    Receiver Gap, 1,001 to 1,999 Hz and 2,001 to 2,999 Hz: 0 products

    """
  with_tool(() => {
    expect run_command("", input: site) == CommandResult { stdout: expected }
  })
}

test "a receiver has one row for a candidate's hits in all of its passbands" with scenarios {
  site = """
    tx Fire 154280000
    tx Medic 155340000
    tx Sheriff 156400000
    rx Scan 153212500 153227500 159042500 159057500
    try Ch1 153750000
    try Ch2 151115000 151707500 151722500
    try Ch3 157725000

    """
  expected = """
    Ranked 3 candidates for a site of 3 transmitters, up to order 7.

      rank  candidate  1  2  3  4  5  6  7  total
         1  Ch2        0  0  0  0  0  0  0      0
         2  Ch3        0  0  1  0  1  0  1      3
         3  Ch1        0  0  2  0  2  0  8     12

    Candidate Ch2, 151,115,000 Hz, receiving 151,707,500 to 151,722,500 Hz: 0 new hits

    Candidate Ch3, 157,725,000 Hz: 3 new hits
      order    1  2  3  4  5  6  7  total
      in Scan  0  0  1  0  1  0  1      3

      order 3  159,050,000 Hz  in Scan  2*Ch3 - Sheriff
      order 5  159,050,000 Hz  in Scan  Fire + 2*Ch3 - 2*Medic
      order 7  159,050,000 Hz  in Scan  2*Medic + 2*Ch3 - Fire - 2*Sheriff

    Candidate Ch1, 153,750,000 Hz: 12 new hits
      order    1  2  3  4  5  6  7  total
      in Scan  0  0  2  0  2  0  8     12

      order 3  153,220,000 Hz  in Scan  2*Ch1 - Fire
      order 3  159,050,000 Hz  in Scan  2*Sheriff - Ch1
      order 5  153,220,000 Hz  in Scan  Sheriff + 2*Ch1 - 2*Medic
      order 5  159,050,000 Hz  in Scan  2*Medic + Sheriff - Fire - Ch1
      and 8 more

    """
  with_tool(() => {
    expect run_command("--rank --list 4", input: site) == CommandResult { stdout: expected }
  })
}

test "a product in two passbands of one receiver is one product, and one hit" with scenarios {
  site = "rx R 1500 2500 2000 2000 1500 2500\n"
  census = """
    Examined 7 products of 1 transmitter, up to order 7.

    Receiver R, 1,500 to 2,500 Hz and 2,000 to 2,000 Hz and 1,500 to 2,500 Hz: 1 product
      order     1  2  3  4  5  6  7  total
      products  0  1  0  0  0  0  0      1
      with A    0  1  0  0  0  0  0      1

      order 2  2,000 Hz  2*A

    """
  ranking = """
    Ranked 1 candidate for a site of 0 transmitters, up to order 7.

      rank  candidate  1  2  3  4  5  6  7  total
         1  A          0  1  0  0  0  0  0      1

    Candidate A, 1,000 Hz: 1 new hit
      order  1  2  3  4  5  6  7  total
      in R   0  1  0  0  0  0  0      1

      order 2  2,000 Hz  in R  2*A

    """
  with_tool(() => {
    expect run_command("", input: "{site}tx A 1000") == CommandResult { stdout: census }
    expect run_command("--rank", input: "{site}try A 1000") == CommandResult { stdout: ranking }
  })
}

// Returns the lines that a run prints, without the passbands in the receivers' headings.
fn output_without_bands(arguments: Str, site: Site) -> List<Text> {
  result = run_command(arguments, input: file_of(site))
  expect result.exit_code == 0
  result.stdout.lines().map(line => {
    if line.starts_with("Receiver ") { "{line.cut(',').0}:{line.cut(':').1 else ""}" } else { line }
  })
}

test "the order of a receiver's passbands changes only its heading" (
  trial: CrowdedTrial,
  slack: Slack,
  seed: u64,
) with scenarios {
  site = raised(trial.site(), slack)
  var shuffled = copy site, rng = random.new(seed)
  for edit receiver in shuffled.receivers {
    var bands = model.passbands(receiver)
    rng.shuffle(edit bands)
    receiver = receiver_of(receiver.name, bands)
  }

  with_tool(() => {
    for arguments in ["--list 5", "--rank --list 5"] {
      expect output_without_bands(arguments, shuffled) == output_without_bands(arguments, site)
    }
  })
}

test "a wrong or unpaired edge, a second rx line or a second band to try is refused"
    with scenarios {
  cases: List<(Text, Text, Text)> = [
    ("", "tx A 100\nrx R 200 210 300\n", "line 2:"),
    ("", "tx A 100\n# The second pair is the wrong way round.\nrx R 200 210 410 400\n", "line 3:"),
    ("", "tx A 100\nrx R 200 210\nrx R 300 310\n", "line 3:"),
    ("--rank", "tx A 100\ntry C 130 200 210 300 310\n", "line 2:"),
  ]

  with_tool(() => {
    for (arguments, site, line) in cases {
      refused = run_command(arguments, input: site)
      expect refused.exit_code == 1 and refused.stdout == "" and refused.stderr.contains(line)
    }
  })
}

// Checks that a site is refused at that line, and for that reason, with or without --rank.
fn expect_refusal(site: Str, line_number: Int, reason: Str) {
  for arguments in ["", "--rank"] {
    refused = run_command(arguments, input: site)
    expect refused.exit_code == 1 and refused.stdout == ""
    expect refused.stderr.contains("line {line_number}:") and refused.stderr.contains(reason)
  }
}

test "digits in groups aren't taken for low passbands" with scenarios {
  cases: List<(Text, Int)> = [
    ("tx A 462662500\ntx B 462762500\nrx FRS1 462 556 250 462 568 750\n", 3),
    ("tx A 451437500\nrx R 451531250 451543750\ntry C 451 487 500\n", 3),
    ("try Bad 100 200 300\ntry Good 100 201 299\n", 1),
    ("tx A 100\ntx B 130\nrx R 70 70\ntry C 70 30 30\n", 4),
    ("tx A 100\nrx Edges 200 200 301 399 500 600\nrx Gap 101 199 201 299\n", 2),
  ]

  with_tool(() => {
    for (site, line_number) in cases { expect_refusal(site, line_number, "can't be in groups") }
  })
}

test "a low edge may be 0, a high one 1,000 Hz, and a receiver's only one lower" with scenarios {
  site = """
    tx A 500
    rx Low 500 999
    rx Edges 0 1000 1501 1999 2500 3000
    rx Gap 501 1000 1001 1499
    try C 70 0 1000

    """
  expected = """
    Examined 7 products of 1 transmitter, up to order 7.

    Receiver Low, 500 to 999 Hz: 1 product
      order     1  2  3  4  5  6  7  total
      products  1  0  0  0  0  0  0      1
      with A    1  0  0  0  0  0  0      1

      order 1  500 Hz  A

    Receiver Edges, 0 to 1,000 Hz and 1,501 to 1,999 Hz and 2,500 to 3,000 Hz: 4 products
      order     1  2  3  4  5  6  7  total
      products  1  1  0  0  1  1  0      4
      with A    1  1  0  0  1  1  0      4

      order 1    500 Hz  A
      order 2  1,000 Hz  2*A
      order 5  2,500 Hz  5*A
      order 6  3,000 Hz  6*A

    Receiver Gap, 501 to 1,000 Hz and 1,001 to 1,499 Hz: 1 product
      order     1  2  3  4  5  6  7  total
      products  0  1  0  0  0  0  0      1
      with A    0  1  0  0  0  0  0      1

      order 2  1,000 Hz  2*A

    """
  with_tool(() => {
    expect run_command("", input: site) == CommandResult { stdout: expected }
  })
}

test "no-break spaces can't hide a passband in a receiver's name" with scenarios {
  watch = "rx Watch\u{a0}153212500\u{a0}153227500 156787500 156812500"
  with_tool(() => expect_refusal("tx Fire 154280000\ntx Medic 155340000\n{watch}\n", 3, "space"))
}

// Fire, Medic and Power in Hebrew, and Police and 3 in Arabic.
const fire = "\u{5d0}\u{5e9}"
const medic = "\u{5de}\u{5d3}\u{5d0}"
const power = "\u{5d7}\u{5e9}\u{5de}\u{5dc}"
const police = "\u{634}\u{631}\u{637}\u{629}"
const three = "\u{663}"

// Here a `|` stands for a left-to-right mark.
fn marked(text: Str) -> Text { text.replace("|", "\u{200e}") }

test "a census has a mark on each side of a right-to-left name" with scenarios {
  site = """
    tx {fire} 154280000
    tx {medic} 155340000
    tx Sheriff 156400000
    rx {power} 153212500 153227500

    """
  expected = """
    Examined 287 products of 3 transmitters, up to order 7.

    Receiver |{power}|, 153,212,500 to 153,227,500 Hz: 4 products
      order         1  2  3  4  5  6  7  total
      products      0  0  2  0  1  0  1      4
      with |{fire}|       0  0  2  0  0  0  1      3
      with |{medic}|      0  0  2  0  1  0  1      4
      with Sheriff  0  0  1  0  1  0  1      3

      order 3  153,220,000 Hz  2*|{fire}| - |{medic}|
      order 3  153,220,000 Hz  |{fire}| + |{medic}| - Sheriff
      order 5  153,220,000 Hz  3*|{medic}| - 2*Sheriff
      and 1 more

    """
  with_tool(() => {
    expect run_command("--list 3", input: site) == CommandResult { stdout: marked(expected) }
  })
}

test "a ranking has a mark on each side of a right-to-left name" with scenarios {
  site = """
    tx Fire 154280000
    tx Medic 155340000
    tx {police} 156400000
    rx {power} 153212500 153227500
    try Ch1 153750000
    try {three} 158745000 157452500 157467500

    """
  expected = """
    Ranked 2 candidates for a site of 3 transmitters, up to order 7.

      rank  candidate  1  2  3  4  5  6  7  total
         1  Ch1        0  0  1  0  1  0  2      4
         2  |{three}|          0  0  2  0  1  0  1      4

    Candidate Ch1, 153,750,000 Hz: 4 new hits
      order    1  2  3  4  5  6  7  total
      in |{power}|  0  0  1  0  1  0  2      4

      order 3  153,220,000 Hz  in |{power}|  2*Ch1 - Fire
      order 5  153,220,000 Hz  in |{power}|  |{police}| + 2*Ch1 - 2*Medic
      and 2 more

    Candidate |{three}|, 158,745,000 Hz, receiving 157,452,500 to 157,467,500 Hz: 4 new hits
      order  1  2  3  4  5  6  7  total
      in |{three}|   0  0  2  0  1  0  1      4

      order 3  157,460,000 Hz  in |{three}|  Medic + |{police}| - Fire
      order 3  157,460,000 Hz  in |{three}|  2*|{police}| - Medic
      and 2 more

    """
  with_tool(() => {
    expect run_command("--rank --list 2", input: site) == CommandResult { stdout: marked(expected) }
  })
}

// Every kind of row and heading is in this site's reports. The affixes go on its names in turn.
fn site_named_with(affixes: [(Text, Text)]) -> Site {
  var site =
    with_tries(site_of([1000, 1300], [(1, 700), (2000, 2600)]), [(1100, (1, 1000)), (9, none)])
  var names = List.filled_by(6, at => {
    (before, after) = affixes[at % affixes.size]
    "{before}{at}{after}"
  })

  for edit transmitter in site.transmitters { transmitter.name = names.remove(0) }
  for edit receiver in site.receivers { receiver.name = names.remove(0) }
  for edit candidate in site.candidates { candidate.name = names.remove(0) }
  site
}

fn expect_model_reports(site: Site) {
  expect_model_report("--list 99", site, 99)
  expect_model_ranking("--list 99", site, 99)
}

test "a name is marked up to each end of the right-to-left blocks, and no further" with scenarios {
  with_tool(() => {
    for (first, last) in right_to_left_blocks {
      for code in [first - 1, first, first + 1, last - 1, last, last + 1] {
        char = Char.of(u32(code)) else panic("not a character")
        if unicode.is_default_ignorable(char) { continue }
        expect_model_reports(site_named_with([("{char}", "")]))
      }
    }
  })
}

table Affix    | text: Str {
  empty        | ""
  latin        | "Süd"
  bracket      | "("
  wide         | "\u{6d88}\u{9632}"
  accent       | "\u{301}"
  hebrew       | "\u{5d0}\u{5b5}\u{5e9}"
  arabic_digit | "\u{663}"
  adlam        | "\u{1e900}"
}

type Affixes = List<(Affix, Affix)> where 1 <= it.size <= 6

// Returns the site with each name spelled in as many columns of ASCII.
fn in_ascii(take site: Site) -> Site {
  for edit transmitter in site.transmitters { transmitter.name = as_ascii(transmitter.name) }
  for edit receiver in site.receivers { receiver.name = as_ascii(receiver.name) }
  for edit candidate in site.candidates { candidate.name = as_ascii(candidate.name) }
  site
}

// A mark takes no columns, and so is dropped.
fn as_ascii(text: Str) -> Text {
  var ascii = ""
  for char in text.chars {
    if Int(char) < 128 {
      ascii.push_char(char)
    } else {
      ascii.add("x".repeat(unicode.char_width(char)))
    }
  }

  ascii
}

test "in any mix of scripts, the right names are marked and the columns line up" (affixes: Affixes)
    with scenarios {
  site = site_named_with(affixes.map(((before, after)) => ("{before.text}", "{after.text}")))
  with_tool(() => {
    expect_model_reports(site)
    for arguments in ["", "--rank"] {
      expect as_ascii(run_command(arguments, input: file_of(site)).stdout)
        == run_command(arguments, input: file_of(in_ascii(site))).stdout
    }
  })
}

test "an invisible character makes no second carrier, and hides no multiple" with scenarios {
  fire_line = "\u{feff}# A comment may have a zero-width space:\u{200b}\ntx Fire 154280000\n"
  with_tool(() => {
    twice = "{fire_line}tx Fire\u{200b} 154280000\nrx R 154280000 154280000\n"
    expect_refusal(twice, 3, "invisible")
    expect_refusal("tx A 100\ntx \u{200b}2*A 130\nrx R 130 130\n", 2, "invisible")
  })
}

test "a name can't start with a multiple that's too long for 64 bits" with scenarios {
  with_tool(() => {
    expect_refusal("tx D*Star 100\ntx 18446744073709551616*A 130\nrx R 130 130\n", 2, "`2*A`")
  })
}

test "the help gives the file's format" with scenarios {
  with_tool(() => {
    help = run_command("--help").stdout
    expect help.contains("`rx NAME LOW HIGH`") and help.contains("`rx NAME LOW HIGH LOW HIGH`")
    expect help.contains("`try NAME HERTZ`") and help.contains("`try NAME HERTZ LOW HIGH`")
    expect help.contains("--rank")
  })
}

test "a reader that goes away ends the tool with 141" with scenarios {
  with_tool(() => {
    process = start_command("pair")
    process.close_output()
    expect process.wait_for_exit(1m) == 141
  })
}
