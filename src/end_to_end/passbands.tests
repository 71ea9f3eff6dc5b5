// Tests receivers with several passbands, and which edges are refused.
import random
import server/scenarios { CommandResult, run_command, write_file }
import ../helpers { CrowdedTrial, Slack, file_of, raised }
import ../main { with_tool }
import ../site { Site }
import ./checks { expect_refusal, hilltop }

test "a receiver has one section for all of its passbands" with scenarios {
  site = """
    {hilltop}
    rx Scan 153212500 153227500 157452500 157467500
    rx Watch 156787500 156812500 157087500 157112500

    """
  expected = """
    Examined 287 products of 3 transmitters, up to order 7.

    Receiver Scan, 153,212,500 to 153,227,500 Hz and 157,452,500 to 157,467,500 Hz: 8 products
      order         1  2  3  4  5  6  7  total
      products      0  0  4  0  2  0  2      8
      with Fire     0  0  3  0  1  0  2      6
      with Medic    0  0  4  0  2  0  2      8
      with Sheriff  0  0  3  0  1  0  2      6

      order 3  153,220,000 Hz  2*Fire - Medic
      order 3  153,220,000 Hz  Fire + Medic - Sheriff
      order 3  157,460,000 Hz  Medic + Sheriff - Fire
      order 3  157,460,000 Hz  2*Sheriff - Medic
      order 5  153,220,000 Hz  3*Medic - 2*Sheriff
      order 5  157,460,000 Hz  3*Medic - 2*Fire
      order 7  153,220,000 Hz  3*Fire + Sheriff - 3*Medic
      order 7  157,460,000 Hz  Fire + 3*Sheriff - 3*Medic

    Receiver Watch, 156,787,500 to 156,812,500 Hz and 157,087,500 to 157,112,500 Hz: 0 products

    """
  with_tool(() => {
    write_file("hilltop.txt", site)
    expect run_command("hilltop.txt") == CommandResult { stdout: expected }
  })
}

test "a heading has the passbands as written, and --list limits the whole receiver" with scenarios {
  site = """
    {hilltop}
    rx Scan 158512500 158527500 153212500 153227500 157452500 157467500
    rx Utility 152152500 152167500

    """
  expected = """
    Examined 287 products of 3 transmitters, up to order 7.

    Receiver Scan, 158,512,500 to 158,527,500 Hz and 153,212,500 to 153,227,500 Hz and 157,452,500 to 157,467,500 Hz: 12 products
      order         1  2  3  4  5  6  7  total
      products      0  0  5  0  4  0  3     12
      with Fire     0  0  4  0  2  0  3      9
      with Medic    0  0  4  0  4  0  3     11
      with Sheriff  0  0  4  0  3  0  2      9

      order 3  153,220,000 Hz  2*Fire - Medic
      order 3  153,220,000 Hz  Fire + Medic - Sheriff
      order 3  157,460,000 Hz  Medic + Sheriff - Fire
      and 9 more

    Receiver Utility, 152,152,500 to 152,167,500 Hz: 4 products
      order         1  2  3  4  5  6  7  total
      products      0  0  1  0  2  0  1      4
      with Fire     0  0  1  0  2  0  0      3
      with Medic    0  0  0  0  2  0  1      3
      with Sheriff  0  0  1  0  1  0  1      3

      order 3  152,160,000 Hz  2*Fire - Sheriff
      order 5  152,160,000 Hz  3*Fire - 2*Medic
      order 5  152,160,000 Hz  Fire + 2*Medic - 2*Sheriff
      and 1 more

    """
  with_tool(() => {
    expect run_command("--list 3 --tasks 7", input: site) == CommandResult { stdout: expected }
  })
}

test "every passband includes its edges, and a gap has no products" with scenarios {
  site = """
    tx A 1000
    rx Edges 2000 2000 3001 3999 5000 6000
    rx Gap 1001 1999 2001 2999

    """
  expected = """
    Examined 7 products of 1 transmitter, up to order 7.

    Receiver Edges, 2,000 to 2,000 Hz and 3,001 to 3,999 Hz and 5,000 to 6,000 Hz: 3 products
      order     1  2  3  4  5  6  7  total
      products  0  1  0  0  1  1  0      3
      with A    0  1  0  0  1  1  0      3

      order 2  2,000 Hz  2*A
      order 5  5,000 Hz  5*A
      order 6  6,000 Hz  6*A

    Receiver Gap, 1,001 to 1,999 Hz and 2,001 to 2,999 Hz: 0 products

    """
  with_tool(() => {
    expect run_command("", input: site) == CommandResult { stdout: expected }
  })
}

test "a receiver has one row for a candidate's hits in all of its passbands" with scenarios {
  site = """
    {hilltop}
    rx Scan 153212500 153227500 159042500 159057500
    try Ch1 153750000
    try Ch2 151115000 151707500 151722500
    try Ch3 157725000

    """
  expected = """
    Ranked 3 candidates for a site of 3 transmitters, up to order 7.

      rank  candidate  1  2  3  4  5  6  7  total
         1  Ch2        0  0  0  0  0  0  0      0
         2  Ch3        0  0  1  0  1  0  1      3
         3  Ch1        0  0  2  0  2  0  8     12

    Candidate Ch2, 151,115,000 Hz, receiving 151,707,500 to 151,722,500 Hz: 0 new hits

    Candidate Ch3, 157,725,000 Hz: 3 new hits
      order    1  2  3  4  5  6  7  total
      in Scan  0  0  1  0  1  0  1      3

      order 3  159,050,000 Hz  in Scan  2*Ch3 - Sheriff
      order 5  159,050,000 Hz  in Scan  Fire + 2*Ch3 - 2*Medic
      order 7  159,050,000 Hz  in Scan  2*Medic + 2*Ch3 - Fire - 2*Sheriff

    Candidate Ch1, 153,750,000 Hz: 12 new hits
      order    1  2  3  4  5  6  7  total
      in Scan  0  0  2  0  2  0  8     12

      order 3  153,220,000 Hz  in Scan  2*Ch1 - Fire
      order 3  159,050,000 Hz  in Scan  2*Sheriff - Ch1
      order 5  153,220,000 Hz  in Scan  Sheriff + 2*Ch1 - 2*Medic
      order 5  159,050,000 Hz  in Scan  2*Medic + Sheriff - Fire - Ch1
      and 8 more

    """
  with_tool(() => {
    expect run_command("--rank --list 4", input: site) == CommandResult { stdout: expected }
  })
}

test "a product in two passbands of one receiver is one product, and one hit" with scenarios {
  site = "rx R 1500 2500 2000 2000 1500 2500\n"
  census = """
    Examined 7 products of 1 transmitter, up to order 7.

    Receiver R, 1,500 to 2,500 Hz and 2,000 to 2,000 Hz and 1,500 to 2,500 Hz: 1 product
      order     1  2  3  4  5  6  7  total
      products  0  1  0  0  0  0  0      1
      with A    0  1  0  0  0  0  0      1

      order 2  2,000 Hz  2*A

    """
  ranking = """
    Ranked 1 candidate for a site of 0 transmitters, up to order 7.

      rank  candidate  1  2  3  4  5  6  7  total
         1  A          0  1  0  0  0  0  0      1

    Candidate A, 1,000 Hz: 1 new hit
      order  1  2  3  4  5  6  7  total
      in R   0  1  0  0  0  0  0      1

      order 2  2,000 Hz  in R  2*A

    """
  with_tool(() => {
    expect run_command("", input: "{site}tx A 1000") == CommandResult { stdout: census }
    expect run_command("--rank", input: "{site}try A 1000") == CommandResult { stdout: ranking }
  })
}

test "two carriers on one frequency each count once in passbands that share an edge"
    with scenarios {
  site = "tx A 1000\ntx B 1000\nrx R 1000 1500 0 1000 1000 1500\n"
  expected = """
    Examined 56 products of 2 transmitters, up to order 7.

    Receiver R, 1,000 to 1,500 Hz and 0 to 1,000 Hz and 1,000 to 1,500 Hz: 8 products
      order     1  2  3  4  5  6  7  total
      products  2  0  2  0  2  0  2      8
      with A    1  0  2  0  2  0  2      7
      with B    1  0  2  0  2  0  2      7

      order 1  1,000 Hz  A
      order 1  1,000 Hz  B
      order 3  1,000 Hz  2*A - B
      order 3  1,000 Hz  2*B - A
      and 4 more

    """
  with_tool(() => {
    expect run_command("-l 4 -t 1000", input: site) == CommandResult { stdout: expected }
  })
}

test "passbands may be at the highest frequencies, and far apart" with scenarios {
  site = """
    tx Top 1317624576693539401
    tx Next 1317624576693539400
    rx R 9223372036854775806 9223372036854775807 1000 1000

    """
  expected = """
    Examined 56 products of 2 transmitters, up to order 7.

    Receiver R, 9,223,372,036,854,775,806 to 9,223,372,036,854,775,807 Hz and 1,000 to 1,000 Hz: 2 products
      order      1  2  3  4  5  6  7  total
      products   0  0  0  0  0  0  2      2
      with Top   0  0  0  0  0  0  2      2
      with Next  0  0  0  0  0  0  1      1

      order 7  9,223,372,036,854,775,806 Hz  6*Top + Next
      order 7  9,223,372,036,854,775,807 Hz  7*Top

    """
  with_tool(() => {
    expect run_command("", input: site) == CommandResult { stdout: expected }
  })
}

// Returns the lines that a run prints, without the passbands in the receivers' headings.
fn output_without_bands(arguments: Str, site: Site) -> List<Text> {
  result = run_command(arguments, input: file_of(site))
  expect result.exit_code == 0
  result.stdout.lines().map(line => {
    if line.starts_with("Receiver ") { "{line.cut(',').0}:{line.cut(':').1 else ""}" } else { line }
  })
}

test "the order of a receiver's passbands changes only its heading" (
  trial: CrowdedTrial,
  slack: Slack,
  seed: u64,
) with scenarios {
  site = raised(trial.site(), slack)
  var shuffled = copy site, rng = random.new(seed)
  for edit receiver in shuffled.receivers { rng.shuffle(edit receiver.bands) }
  with_tool(() => {
    for arguments in ["--list 5", "--rank --list 5"] {
      expect output_without_bands(arguments, shuffled) == output_without_bands(arguments, site)
    }
  })
}

test "a wrong or unpaired edge, a second rx line or a second band to try is refused"
    with scenarios {
  unpaired = "the last edge has no partner, and each passband needs `LOW HIGH`"
  reversed = "tx A 100\n# The second pair is the wrong way round.\nrx R 200 210 410 400\n"
  malformed = "expected `try NAME HERTZ` or `try NAME HERTZ LOW HIGH`"
  with_tool(() => {
    expect_refusal("tx A 100\nrx R 200 210 300\n", 2, unpaired)
    expect_refusal(reversed, 3, "the low edge is above the high edge")
    expect_refusal("tx A 100\nrx R 200 210\nrx R 300 310\n", 3, "the name is already in use")
    expect_refusal("tx A 100\ntry C 130 200 210 300 310\n", 2, malformed)
  })
}

test "digits in groups aren't taken for low passbands" with scenarios {
  cases: List<(Text, Int)> = [
    ("tx A 462662500\ntx B 462762500\nrx FRS1 462 556 250 462 568 750\n", 3),
    ("tx A 451437500\nrx R 451531250 451543750\ntry C 451 487 500\n", 3),
    ("try Bad 100 200 300\ntry Good 100 201 299\n", 1),
    ("tx A 100\ntx B 130\nrx R 70 70\ntry C 70 30 30\n", 4),
    ("tx A 100\nrx Edges 200 200 301 399 500 600\nrx Gap 101 199 201 299\n", 2),
  ]

  message = "digits can't be in groups, so a high edge here must be at least 1,000 Hz"
  with_tool(() => {
    for (site, line_number) in cases { expect_refusal(site, line_number, message) }
  })
}

test "a reversed passband is reported ahead of an earlier one that's too low" with scenarios {
  with_tool(() => {
    expect_refusal("tx A 100\nrx R 1 2 4000 3000\n", 2, "the low edge is above the high edge")
  })
}

test "a low edge may be 0, a high one 1,000 Hz, and a receiver's only one lower" with scenarios {
  site = """
    tx A 500
    rx Low 500 999
    rx Edges 0 1000 1501 1999 2500 3000
    rx Gap 501 1000 1001 1499
    try C 70 0 1000

    """
  expected = """
    Examined 7 products of 1 transmitter, up to order 7.

    Receiver Low, 500 to 999 Hz: 1 product
      order     1  2  3  4  5  6  7  total
      products  1  0  0  0  0  0  0      1
      with A    1  0  0  0  0  0  0      1

      order 1  500 Hz  A

    Receiver Edges, 0 to 1,000 Hz and 1,501 to 1,999 Hz and 2,500 to 3,000 Hz: 4 products
      order     1  2  3  4  5  6  7  total
      products  1  1  0  0  1  1  0      4
      with A    1  1  0  0  1  1  0      4

      order 1    500 Hz  A
      order 2  1,000 Hz  2*A
      order 5  2,500 Hz  5*A
      order 6  3,000 Hz  6*A

    Receiver Gap, 501 to 1,000 Hz and 1,001 to 1,499 Hz: 1 product
      order     1  2  3  4  5  6  7  total
      products  0  1  0  0  0  0  0      1
      with A    0  1  0  0  0  0  0      1

      order 2  1,000 Hz  2*A

    """
  with_tool(() => {
    expect run_command("", input: site) == CommandResult { stdout: expected }
  })
}
