// Tests what --rank reports.
import server/scenarios { CommandResult, run_command, write_file }
import ../helpers { CrowdedTrial, Slack, band, raised, site_of }
import ../main { with_tool }
import ./checks { expect_model_report, expect_refusal, hilltop }

test "every line of the ranking is the model's" (trial: CrowdedTrial, slack: Slack, limit: u8)
    with scenarios {
  site = raised(trial.site(), slack)
  with_tool(() => expect_model_report("--rank -l {limit} -t 3", site, limit))
}

test "--rank gives a table of the candidates, and then each one's new hits" with scenarios {
  site = """
    {hilltop}
    rx Utility 153212500 153227500
    rx Marine 156787500 156812500
    try Ch1 153750000
    try Ch2 151115000 151707500 151722500
    try Ch3 158745000 157452500 157467500

    """
  expected = """
    Ranked 3 candidates for a site of 3 transmitters, up to order 7.

      rank  candidate  1  2  3  4  5  6  7  total
         1  Ch2        0  0  0  0  0  0  0      0
         2  Ch1        0  0  1  0  1  0  2      4
         3  Ch3        0  0  2  0  1  0  1      4

    Candidate Ch2, 151,115,000 Hz, receiving 151,707,500 to 151,722,500 Hz: 0 new hits

    Candidate Ch1, 153,750,000 Hz: 4 new hits
      order       1  2  3  4  5  6  7  total
      in Utility  0  0  1  0  1  0  2      4

      order 3  153,220,000 Hz  in Utility  2*Ch1 - Fire
      order 5  153,220,000 Hz  in Utility  Sheriff + 2*Ch1 - 2*Medic
      and 2 more

    Candidate Ch3, 158,745,000 Hz, receiving 157,452,500 to 157,467,500 Hz: 4 new hits
      order   1  2  3  4  5  6  7  total
      in Ch3  0  0  2  0  1  0  1      4

      order 3  157,460,000 Hz  in Ch3  Medic + Sheriff - Fire
      order 3  157,460,000 Hz  in Ch3  2*Sheriff - Medic
      and 2 more

    """
  with_tool(() => {
    write_file("hilltop.txt", site)
    expect run_command("--rank --list 2 hilltop.txt") == CommandResult { stdout: expected }
  })
}

test "a ranking goes by the lowest order, and equals share a rank" with scenarios {
  site = """
    tx A 1000
    rx R 900 900
    rx S 5200 5200
    try Near 1100
    try P 1013
    try Q 1126
    try Single 1900
    try Far 1300

    """
  expected = """
    Ranked 5 candidates for a site of 1 transmitter, up to order 7.

      rank  candidate  1  2  3  4  5  6  7  total
         1  P          0  0  0  0  0  0  0      0
         1  Q          0  0  0  0  0  0  0      0
         3  Far        0  0  0  1  0  1  0      2
         4  Near       0  0  1  0  1  0  0      2
         5  Single     0  1  0  0  0  0  0      1

    Candidate P, 1,013 Hz: 0 new hits

    Candidate Q, 1,126 Hz: 0 new hits

    Candidate Far, 1,300 Hz: 2 new hits
      order  1  2  3  4  5  6  7  total
      in R   0  0  0  0  0  1  0      1
      in S   0  0  0  1  0  0  0      1

      order 4  5,200 Hz  in S  4*Far
      and 1 more

    Candidate Near, 1,100 Hz: 2 new hits
      order  1  2  3  4  5  6  7  total
      in R   0  0  1  0  0  0  0      1
      in S   0  0  0  0  1  0  0      1

      order 3  900 Hz  in R  2*A - Near
      and 1 more

    Candidate Single, 1,900 Hz: 1 new hit
      order  1  2  3  4  5  6  7  total
      in R   0  1  0  0  0  0  0      1

      order 2  900 Hz  in R  Single - A

    """
  with_tool(() => {
    expect run_command("--rank --list 1", input: site) == CommandResult { stdout: expected }
  })
}

test "a product in two receivers is two hits" with scenarios {
  site = "try Twin 10 # same as A\nrx Low 0 10\ntx A 10\nrx Ten 10 10\n"
  expected = """
    Ranked 1 candidate for a site of 1 transmitter, up to order 7.

      rank  candidate  1  2  3  4  5  6  7  total
         1  Twin       2  0  4  0  4  0  4     14

    Candidate Twin, 10 Hz: 14 new hits
      order   1  2  3  4  5  6  7  total
      in Low  1  0  2  0  2  0  2      7
      in Ten  1  0  2  0  2  0  2      7

      order 1  10 Hz  in Low  Twin
      order 1  10 Hz  in Ten  Twin
      order 3  10 Hz  in Low  2*A - Twin
      order 3  10 Hz  in Ten  2*A - Twin
      and 10 more

    """
  with_tool(() => {
    expect run_command("--rank --list 4 --tasks 3", input: site)
      == CommandResult { stdout: expected }
  })
}

test "repeaters that share a band each get the site's own products in it" with scenarios {
  site = """
    tx Fire 154280000
    tx Medic 155340000
    rx Utility 153212500 153227500
    try Ch1 153750000 156387500 156412500
    try Ch2 151115000 156387500 156412500
    try Ch3 151115000

    """
  expected = """
    Ranked 3 candidates for a site of 2 transmitters, up to order 7.

      rank  candidate  1  2  3  4  5  6  7  total
         1  Ch3        0  0  0  0  0  0  0      0
         2  Ch2        0  0  1  0  0  0  0      1
         3  Ch1        0  0  2  0  1  0  0      3

    Candidate Ch3, 151,115,000 Hz: 0 new hits

    Candidate Ch2, 151,115,000 Hz, receiving 156,387,500 to 156,412,500 Hz: 1 new hit
      order   1  2  3  4  5  6  7  total
      in Ch2  0  0  1  0  0  0  0      1

      order 3  156,400,000 Hz  in Ch2  2*Medic - Fire

    Candidate Ch1, 153,750,000 Hz, receiving 156,387,500 to 156,412,500 Hz: 3 new hits
      order       1  2  3  4  5  6  7  total
      in Utility  0  0  1  0  0  0  0      1
      in Ch1      0  0  1  0  1  0  0      2

      order 3  153,220,000 Hz  in Utility  2*Ch1 - Fire
      order 3  156,400,000 Hz  in Ch1      2*Medic - Fire
      order 5  156,400,000 Hz  in Ch1      2*Fire + Medic - 2*Ch1

    """
  with_tool(() => {
    expect run_command("--rank --list 3", input: site) == CommandResult { stdout: expected }
  })
}

test "candidates need no transmitters or receivers, and --list 0 leaves the hits out"
    with scenarios {
  site = "try Bad 1000 2000 3000\ntry Good 1000 2001 2999\n"
  expected = """
    Ranked 2 candidates for a site of 0 transmitters, up to order 7.

      rank  candidate  1  2  3  4  5  6  7  total
         1  Good       0  0  0  0  0  0  0      0
         2  Bad        0  1  1  0  0  0  0      2

    Candidate Good, 1,000 Hz, receiving 2,001 to 2,999 Hz: 0 new hits

    Candidate Bad, 1,000 Hz, receiving 2,000 to 3,000 Hz: 2 new hits
      order   1  2  3  4  5  6  7  total
      in Bad  0  1  1  0  0  0  0      2

    """
  with_tool(() => {
    expect run_command("--rank --list 0", input: site) == CommandResult { stdout: expected }
  })
}

test "a ranking has commas in its counts, and lists ten hits by default" with scenarios {
  carriers = List.filled_by(5, index => 1000 + index)
  site = site_of(carriers, [[band(900, 1100)], [band(1, 9)]], [(1005, band(1, 3100)), (77, none)])
  with_tool(() => expect_model_report("--rank", site, 10))
}

test "a site with a wrong line or no candidate gets no ranking" with scenarios {
  with_tool(() => {
    expect_refusal("try A 100\ntx B 130\nrx A 70 70\n", 3, "the name is already in use")
    for site in ["tx A 100\nrx R 70 70\n", "# try A 100\n", ""] {
      expect run_command("--rank", input: site) == CommandResult {
        exit_code: 1,
        stderr: "census: there's no candidate to rank, since the site has no `try` line\n",
      }
    }
  })
}
