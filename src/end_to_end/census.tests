// Tests what a census reports.
import server/scenarios { CommandResult, run_command }
import ../helpers { CrowdedSite, Slack, band, raised, site_of }
import ../main { with_tool }
import ./checks { expect_model_report, expect_refusal }

test "every line of the report is the model's" (crowded: CrowdedSite, slack: Slack, limit: u8)
    with scenarios {
  with_tool(() => expect_model_report("-l {limit} -t 3", raised(crowded.site(), slack), limit))
}

test "a carrier that takes no part has no row, and a clear receiver has no table" with scenarios {
  site = "tx A 1000\ntx B 1000003\nrx Harmonics 1000 3000\nrx Clear 1 2\n"
  expected = """
    Examined 56 products of 2 transmitters, up to order 7.

    Receiver Harmonics, 1,000 to 3,000 Hz: 3 products
      order     1  2  3  4  5  6  7  total
      products  1  1  1  0  0  0  0      3
      with A    1  1  1  0  0  0  0      3

      order 1  1,000 Hz  A
      order 2  2,000 Hz  2*A
      order 3  3,000 Hz  3*A

    Receiver Clear, 1 to 2 Hz: 0 products

    """
  with_tool(() => {
    expect run_command("", input: site) == CommandResult { stdout: expected }
  })
}

test "--list limits the products that are spelled out, and not the counts" with scenarios {
  site = "tx A 100\ntx B 130\ntx C 1000\nrx R 1 70\n"
  counts = """
    Examined 287 products of 3 transmitters, up to order 7.

    Receiver R, 1 to 70 Hz: 5 products
      order     1  2  3  4  5  6  7  total
      products  0  1  1  1  1  0  1      5
      with A    0  1  1  1  1  0  1      5
      with B    0  1  1  1  1  0  1      5

    """
  listed = """

      order 2  30 Hz  B - A
      order 3  70 Hz  2*A - B
      order 4  60 Hz  2*B - 2*A
      and 2 more

    """
  with_tool(() => {
    expect run_command("--list 0", input: site) == CommandResult { stdout: counts }
    expect run_command("--list 3", input: site) == CommandResult { stdout: counts + listed }
    expect run_command("--list -1", input: site).exit_code == 2
  })
}

test "a list may be one short of the products, or have room for them all" with scenarios {
  site = site_of([100, 130, 1000], [[band(1, 70)]])  // Five products land.
  with_tool(() => {
    for limit in [1, 4, 5, 6] { expect_model_report("--list {limit}", site, limit) }
    expect_model_report("--list {Int.max_value()}", site, 5)
  })
}

// Thousands land in the first band, and only products of order 7 in the second.
test "a site of eight carriers gets the model's report, with ten listed by default" with scenarios {
  carriers = List.filled_by(8, index => 1000 + index)
  site = site_of(carriers, [[band(900, 1100)], [band(7021, 7022)]])
  with_tool(() => {
    expect_model_report("", site, 10)
    expect_model_report("--list 1000", site, 1000)
  })
}

test "a site may have no transmitters, or no receivers" with scenarios {
  with_tool(() => {
    expect run_command("", input: "rx R 0 9").stdout
      == "Examined 0 products of 0 transmitters, up to order 7.\n\nReceiver R, 0 to 9 Hz: 0 products\n"
    expect run_command("", input: "tx A 9").stdout
      == "Examined 7 products of 1 transmitter, up to order 7.\n"
  })
}

test "a census checks the candidates' lines, and otherwise ignores them" with scenarios {
  expected = """
    Examined 56 products of 2 transmitters, up to order 7.

    Receiver R, 7,000 to 7,000 Hz: 1 product
      order     1  2  3  4  5  6  7  total
      products  0  0  1  0  0  0  0      1
      with A    0  0  1  0  0  0  0      1
      with B    0  0  1  0  0  0  0      1

      order 3  7,000 Hz  2*A - B

    """
  with_tool(() => {
    expect run_command("", input: "tx A 10000\ntx B 13000\nrx R 7000 7000\ntry C 7000 3000 3000\n")
      == CommandResult { stdout: expected }

    message = "expected `try NAME HERTZ` or `try NAME HERTZ LOW HIGH`"
    expect_refusal("tx A 100\ntry B 130 70\n", 2, message)
  })
}
