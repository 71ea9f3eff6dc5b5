// Tests which names are refused, and how the others are printed.
import unicode
import server/scenarios { CommandResult, run_command }
import ../helpers { band, file_of, site_of }
import ../main { with_tool }
import ../model_report { right_to_left_blocks }
import ../site { Site }
import ./checks { expect_model_report, expect_refusal }

const formula_message = "a transmitter's name can't have a space, or start like `+A`, `-A` or `2*A`"

test "a transmitter can't be named like another's harmonic" with scenarios {
  // Both 170 Hz and 977 Hz would be put down to `2*A - B`.
  site = "tx A 100\ntx 2*A 1007\ntx B 30\nrx R 170 170\nrx S 977 977\n"
  with_tool(() => expect_refusal(site, 2, formula_message))
}

test "a name can't start with a multiple that's too long for 64 bits" with scenarios {
  site = "tx D*Star 100\ntx 18446744073709551616*A 130\nrx R 130 130\n"
  with_tool(() => expect_refusal(site, 2, formula_message))
}

test "an invisible character makes no second carrier, and hides no multiple" with scenarios {
  fire_line = "\u{feff}# A comment may have a zero-width space:\u{200b}\ntx Fire 154280000\n"
  message = "the name has an invisible character, such as a zero-width space"
  with_tool(() => {
    twice = "{fire_line}tx Fire\u{200b} 154280000\nrx R 154280000 154280000\n"
    expect_refusal(twice, 3, message)
    expect_refusal("tx A 100\ntx \u{200b}2*A 130\nrx R 130 130\n", 2, message)
  })
}

test "no-break spaces can't hide a passband in a receiver's name" with scenarios {
  watch = "rx Watch\u{a0}153212500\u{a0}153227500 156787500 156812500"
  message = "a receiver's name can't have a no-break or other Unicode space"
  with_tool(() => expect_refusal("tx Fire 154280000\ntx Medic 155340000\n{watch}\n", 3, message))
}

test "a space in a candidate's name gets a transmitter's message" with scenarios {
  with_tool(() => expect_refusal("tx A 100\ntry New\u{a0}Mast 130\n", 2, formula_message))
}

// Fire, Medic and Power in Hebrew, and Police and 3 in Arabic.
const fire = "\u{5d0}\u{5e9}"
const medic = "\u{5de}\u{5d3}\u{5d0}"
const power = "\u{5d7}\u{5e9}\u{5de}\u{5dc}"
const police = "\u{634}\u{631}\u{637}\u{629}"
const three = "\u{663}"

// Here a `|` stands for a left-to-right mark.
fn marked(text: Str) -> Text { text.replace("|", "\u{200e}") }

test "a census has a mark on each side of a right-to-left name" with scenarios {
  site = """
    tx {fire} 154280000
    tx {medic} 155340000
    tx Sheriff 156400000
    rx {power} 153212500 153227500

    """
  expected = """
    Examined 287 products of 3 transmitters, up to order 7.

    Receiver |{power}|, 153,212,500 to 153,227,500 Hz: 4 products
      order         1  2  3  4  5  6  7  total
      products      0  0  2  0  1  0  1      4
      with |{fire}|       0  0  2  0  0  0  1      3
      with |{medic}|      0  0  2  0  1  0  1      4
      with Sheriff  0  0  1  0  1  0  1      3

      order 3  153,220,000 Hz  2*|{fire}| - |{medic}|
      order 3  153,220,000 Hz  |{fire}| + |{medic}| - Sheriff
      order 5  153,220,000 Hz  3*|{medic}| - 2*Sheriff
      and 1 more

    """
  with_tool(() => {
    expect run_command("--list 3", input: site) == CommandResult { stdout: marked(expected) }
  })
}

test "a ranking has a mark on each side of a right-to-left name" with scenarios {
  site = """
    tx Fire 154280000
    tx Medic 155340000
    tx {police} 156400000
    rx {power} 153212500 153227500
    try Ch1 153750000
    try {three} 158745000 157452500 157467500

    """
  expected = """
    Ranked 2 candidates for a site of 3 transmitters, up to order 7.

      rank  candidate  1  2  3  4  5  6  7  total
         1  Ch1        0  0  1  0  1  0  2      4
         2  |{three}|          0  0  2  0  1  0  1      4

    Candidate Ch1, 153,750,000 Hz: 4 new hits
      order    1  2  3  4  5  6  7  total
      in |{power}|  0  0  1  0  1  0  2      4

      order 3  153,220,000 Hz  in |{power}|  2*Ch1 - Fire
      order 5  153,220,000 Hz  in |{power}|  |{police}| + 2*Ch1 - 2*Medic
      and 2 more

    Candidate |{three}|, 158,745,000 Hz, receiving 157,452,500 to 157,467,500 Hz: 4 new hits
      order  1  2  3  4  5  6  7  total
      in |{three}|   0  0  2  0  1  0  1      4

      order 3  157,460,000 Hz  in |{three}|  Medic + |{police}| - Fire
      order 3  157,460,000 Hz  in |{three}|  2*|{police}| - Medic
      and 2 more

    """
  with_tool(() => {
    expect run_command("--rank --list 2", input: site) == CommandResult { stdout: marked(expected) }
  })
}

test "a right-to-left name that only shows as starting with a multiple is accepted" with scenarios {
  name = "\u{5d0}*2"
  site = "tx {name} 5000\nrx R 5000 10000\n"
  expected = """
    Examined 7 products of 1 transmitter, up to order 7.

    Receiver R, 5,000 to 10,000 Hz: 2 products
      order     1  2  3  4  5  6  7  total
      products  1  1  0  0  0  0  0      2
      with |{name}|  1  1  0  0  0  0  0      2

      order 1   5,000 Hz  |{name}|
      order 2  10,000 Hz  2*|{name}|

    """
  with_tool(() => {
    expect run_command("", input: site) == CommandResult { stdout: marked(expected) }
  })
}

// Every kind of row and heading is in this site's reports. The affixes go on its names in turn.
fn site_named_with(affixes: [(Text, Text)]) -> Site {
  var site =
    site_of([1000, 1300], [[band(1, 700)], [band(2000, 2600)]], [(1100, band(1, 1000)), (9, none)])

  var names = List.filled_by(6, at => {
    (before, after) = affixes[at % affixes.size]
    "{before}{at}{after}"
  })

  for edit transmitter in site.transmitters { transmitter.name = names.remove(0) }
  for edit receiver in site.receivers { receiver.name = names.remove(0) }
  for edit candidate in site.candidates { candidate.name = names.remove(0) }
  site
}

fn expect_model_reports(site: Site) {
  expect_model_report("--list 99", site, 99)
  expect_model_report("--rank --list 99", site, 99)
}

test "a name is marked up to each end of the right-to-left blocks, and no further" with scenarios {
  with_tool(() => {
    for (first, last) in right_to_left_blocks {
      for code in [first - 1, first, first + 1, last - 1, last, last + 1] {
        char = Char.of(u32(code)) else panic("not a character")
        if unicode.is_default_ignorable(char) { continue }
        expect_model_reports(site_named_with([("{char}", "")]))
      }
    }
  })
}

table Affix    | text: Str {
  empty        | ""
  latin        | "Süd"
  bracket      | "("
  wide         | "\u{6d88}\u{9632}"
  accent       | "\u{301}"
  hebrew       | "\u{5d0}\u{5b5}\u{5e9}"
  arabic_digit | "\u{663}"
  adlam        | "\u{1e900}"
}

type Affixes = List<(Affix, Affix)> where 1 <= it.size <= 6

// Returns the site with each name spelled in as many columns of ASCII.
fn in_ascii(take site: Site) -> Site {
  for edit transmitter in site.transmitters { transmitter.name = as_ascii(transmitter.name) }
  for edit receiver in site.receivers { receiver.name = as_ascii(receiver.name) }
  for edit candidate in site.candidates { candidate.name = as_ascii(candidate.name) }
  site
}

// A mark takes no columns, and so is dropped.
fn as_ascii(text: Str) -> Text {
  var ascii = ""
  for char in text.chars {
    if Int(char) < 128 {
      ascii.push_char(char)
    } else {
      ascii.add("x".repeat(unicode.char_width(char)))
    }
  }

  ascii
}

test "in any mix of scripts, the right names are marked and the columns line up" (affixes: Affixes)
    with scenarios {
  site = site_named_with(affixes.map(((before, after)) => ("{before.text}", "{after.text}")))
  with_tool(() => {
    expect_model_reports(site)
    for arguments in ["", "--rank"] {
      expect as_ascii(run_command(arguments, input: file_of(site)).stdout)
        == run_command(arguments, input: file_of(in_ascii(site))).stdout
    }
  })
}
