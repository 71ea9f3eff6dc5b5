import ./helpers { edges_text }

test "a site has transmitters, receivers, comments and blank lines" {
  file = "\u{feff}# Hilltop\r\ntx A 150\r\n\r\n rx A\t0 20  # shares a name\ntx B 150\nrx Süd 7 7"
  expect parse_site(file) == Site {
    transmitters: [Transmitter { name: "A", hertz: 150 }, Transmitter { name: "B", hertz: 150 }],
    receivers: [
      Receiver { name: "A", bands: [Passband { low: 0, high: 20 }] },
      Receiver { name: "Süd", bands: [Passband { low: 7, high: 7 }] },
    ],
  }
}

expect parse_site("") == Site {}

// Returns what's wrong with a line that follows a transmitter and a receiver.
pub fn problem_with(line: Str) -> Problem? {
  _ = parse_site("tx A 1\nrx R 1 2\n{line}\n") catch invalid {
    expect invalid.number == 3
    return invalid.problem
  }

  none
}

test problem_with {
  "tx B"                       => :unknown_line
  "tx B 1 2"                   => :unknown_line
  "rx S 1"                     => :unknown_line
  "TX B 1"                     => :unknown_line
  "tx B 1\rtx C 2"             => :stray_break
  "# More\rtx B 1\r"           => :stray_break
  "\u{c}tx B 1"                => none
  "tx B\u{1b} 1"               => :unprintable_name
  "rx S\u{9b} 1 2"             => :unprintable_name
  "rx S\u{202e} 1 2"           => :invisible_name
  "rx \u{200e}\u{5d0} 1 2"     => :invisible_name
  "tx 2*A 1"                   => :formula_name
  "tx -A 1"                    => :formula_name
  "tx + 1"                     => :formula_name
  "tx A\u{a0}-\u{a0}B 1"       => :spaced_transmitter
  "rx S\u{3000} 1 2"           => :spaced_receiver
  "tx D*Star 1"                => none
  "tx 2m-Link+ 1"              => none
  "tx 154 1"                   => none
  "rx 2*A 1 2"                 => none
  "tx A 2"                     => :repeated_name
  "rx R 3 4"                   => :repeated_name
  "tx B 146.52"                => :not_hertz
  "tx B -5"                    => :not_hertz
  "rx S -1 5"                  => :not_hertz
  "rx S 1 5k"                  => :not_hertz
  "tx B 0"                     => :zero_carrier
  "rx S 5 4"                   => :reversed_band
  "tx B 1317624576693539401"   => none
  "tx B 1317624576693539402"   => :too_high
  "rx S 0 9223372036854775807" => none
  "rx S 0 9223372036854775808" => :too_high
}

test "each of a receiver's passbands follows the rules for one" {
  cases: List<(Text, Problem?)> = [
    ("rx S 5000 6000 0 9223372036854775807 5000 6000 3000 3000", none),
    ("rx S 1 2 # 3", none),
    ("rx S 1 2 3", :unpaired_edge),
    ("rx S 1 2 3 # 4", :unpaired_edge),
    ("rx S 1 2 3 4 5", :unpaired_edge),
    ("rx S 1 2 4 3", :reversed_band),
    ("rx S 1 2 4 3 5 6", :reversed_band),
    ("rx S 1 2 3 4k", :not_hertz),
    ("rx S 1 2 -3 4", :not_hertz),
    ("rx S 1 2 3 9223372036854775808", :too_high),
    ("rx R 3 4 5 6", :repeated_name),
    ("try C 1 2 3 4 5", :malformed_try),
  ]

  for (line, problem) in cases { expect problem_with(line) == problem }
}

test "a candidate follows a transmitter's rules, and its band a receiver's" {
  cases: List<(Text, Problem?)> = [
    ("try C 1", none),
    ("try C 1317624576693539401 0 9223372036854775807", none),
    ("try", :malformed_try),
    ("try C", :malformed_try),
    ("try C 1 2", :malformed_try),
    ("try C 1 2 3 4", :malformed_try),
    ("try C\u{1b} 1", :unprintable_name),
    ("try 2*A 1", :formula_name),
    ("try -A 1 2 3", :formula_name),
    ("try C 0", :zero_carrier),
    ("try C 0 2 3", :zero_carrier),
    ("try C 1.5", :not_hertz),
    ("try C 1 2 3k", :not_hertz),
    ("try C 1317624576693539402", :too_high),
    ("try C 1 0 9223372036854775808", :too_high),
    ("try C 1 3 2", :reversed_band),
  ]

  for (line, problem) in cases { expect problem_with(line) == problem }
}

test "a high edge is at least 1,000 Hz, unless it's a receiver's only one" {
  cases: List<(Text, Problem?)> = [
    ("rx S 0 0", none),
    ("rx S 0 1000 0 1000 0 1000", none),
    ("rx S 0 999 0 1000 0 1000", :grouped_digits),
    ("rx S 0 1000 0 999 0 1000", :grouped_digits),
    ("rx S 0 1000 0 1000 0 999", :grouped_digits),
    ("rx S 0 1000 0 0999", :grouped_digits),
    ("try C 1 0 1000", none),
    ("try C 1000 0 999", :grouped_digits),
  ]

  for (line, problem) in cases { expect problem_with(line) == problem }
}

test "of two mistakes on a line, the same one is always reported" {
  cases: List<(Text, Problem?)> = [
    ("tx \u{200b}\r B", :stray_break),
    ("tx \u{200b} 1 2", :unknown_line),
    ("tx \u{1b}\u{a0}\u{200b} 1", :invisible_name),
    ("tx -\u{a0}\u{1b} 1", :unprintable_name),
    ("rx \u{a0}\u{1b} 1 2", :unprintable_name),
    ("tx -B 0", :formula_name),
    ("tx A 0", :repeated_name),
    ("rx R 2 1", :repeated_name),
    ("rx S 9223372036854775808 2k", :too_high),
    ("rx S 1 2k 3", :not_hertz),
    ("rx S 2 1 3", :reversed_band),
    ("rx S 1 2 3k", :unpaired_edge),
    ("rx S 1 2 4 3 5", :unpaired_edge),
    ("rx S 1 2 4 3 5 6k", :reversed_band),
    ("try R 0", :repeated_name),
    ("try C 0 3 2", :zero_carrier),
  ]

  for (line, problem) in cases { expect problem_with(line) == problem }
}

test "a comment doesn't hide the line after a Unicode line separator" {
  file = "tx A 100  # east mast\u{2028}tx B 130\nrx R 30 30\n"
  expect parse_site(file) fails InvalidLine { number: 1, .. }
}

test "only a comment may be in another encoding" {
  expect parse_site(concat(["tx A 1 # ", [u8(0xfc)]])).transmitters.size == 1
  expect parse_site(concat(["tx ", [u8(0xfc)], " 1"])) fails InvalidLine {
    number: 1,
    problem: :not_utf8,
  }
}

test "any frequencies read back as they were written" (
  carriers: List<CarrierHertz>,
  bands: List<Passband>,
) {
  var file = ""
  for index, hertz in carriers { file.add("tx T{index} {hertz}\n") }
  for index, band in bands { file.add("rx R{index} {band.low} {band.high}\n") }
  site = parse_site(file)
  expect site.transmitters.map(transmitter => transmitter.hertz) == carriers
  expect site.receivers.map(receiver => receiver.bands) == bands.map(band => List.filled(1, band))
}

table Filler    | text: Str {
  empty         | "\n"
  spaces        | " \t\r\n"
  comment       | "# tx Off 5\n"
  empty_comment | "#\r\n"
}

// Only a receiver's one passband may end below 1,000 Hz.
type HighBand = Passband where it.high >= 1000
type HighBands = List<HighBand> where it.size >= 1

type Line =
  | tx(CarrierHertz)
  | rx(Passband)
  | scanner(HighBands)
  | candidate(CarrierHertz, HighBand?)
  | filler(Filler)

// Returns a file with these lines, and the site that it describes.
fn write_lines(lines: [Line]) -> (Text, Site) {
  var file = "", site = Site {}
  for index, line in lines {
    name = "N{index}"
    ending = ["\n", "\r\n", "#note\n"][index % 3]
    match line {
      :tx(hertz) => {
        file.add("tx {name} {hertz}{ending}")
        site.transmitters.push(Transmitter { name, hertz })
      }
      :rx(band) => {
        file.add("rx {name} {band.low} {band.high}{ending}")
        site.receivers.push(Receiver { name, bands: [band] })
      }
      :scanner(bands) => {
        file.add("rx {name} {edges_text(bands)}{ending}")
        site.receivers.push(Receiver { name, bands })
      }
      :candidate(hertz, band) => {
        edges = if band is some(own) { " {own.low} {own.high}" } else { "" }
        file.add("try {name} {hertz}{edges}{ending}")
        site.candidates.push(Candidate { name, hertz, band })
      }
      :filler(filler) => file.add(filler.text)
    }
  }

  (file, site)
}

test "no line is lost, in any mix of lines and with or without a last LF" (lines: List<Line>) {
  (file, site) = write_lines(lines)
  expect parse_site(file) == site
  expect parse_site(file.trim_end()) == site
}

// Each group is from a few values, so that a split line often has its edges in order.
table Group | value: Int {
  zero      | 0
  one       | 1
  middle    | 462
  top       | 999
}

data Frequency { groups: List<Group>, is_split: Bool } where 1 <= groups.size <= 4

fn Frequency.hertz(self) -> Int {
  var hertz = 0
  for group in @groups { hertz = 1000 * hertz + group.value }
  hertz
}

fn Frequency.pasted(self, separator: Str) -> Text {
  @hertz().with_commas().replace(",", if @is_split { separator } else { "" })
}

type FewFrequencies = List<Frequency> where 1 <= it.size <= 6

test "a correct line is refused if any of its frequencies is split into groups" (
  drawn: FewFrequencies,
) {
  frequencies = drawn.sorted_by(frequency => frequency.hertz())
  for kind in ["tx", "rx", "try"] {
    for count in 1..=frequencies.size {
      words = frequencies[..count]
      whole = "{kind} N {words.map(word => word.pasted("")).join(" ")}"
      if problem_with(whole) is not none { continue }
      for separator in [" ", "\t", "\u{a0}", "\u{2009}", "\u{202f}", ",", ".", "'", "_"] {
        split = "{kind} N {words.map(word => word.pasted(separator)).join(" ")}"
        expect split == whole or problem_with(split) is not none
      }
    }
  }
}

// These are all of Unicode's White_Space characters.
const spaces =
  "\t\n\u{b}\u{c}\r \u{85}\u{a0}\u{1680}\u{2000}\u{2001}\u{2002}\u{2003}\u{2004}\u{2005}\u{2006}"
    + "\u{2007}\u{2008}\u{2009}\u{200a}\u{2028}\u{2029}\u{202f}\u{205f}\u{3000}"

test "whichever spaces are between a line's words, it's read as it looks or refused" {
  line = each("tx N 1000", "rx N 1000 2000 3000 4000 5000 6000", "try N 1000 2000 3000")
  words = line.words().list()
  for space in spaces.chars {
    for odd_gaps in 0..1 << (words.size - 1) {
      var pasted: Text = words[0]
      for gap, word in words[1..] {
        pasted.push_char(if (odd_gaps >> gap) % 2 == 1 { space } else { ' ' })
        pasted.add(word)
      }

      site = parse_site(pasted) catch _ { continue }
      expect site == parse_site(line)
    }
  }
}

// Unicode's line breaking rules have all of these end a line.
const line_endings: List<Text> = [
  "\n",
  "\r\n",
  "\r",
  "\u{b}",
  "\u{c}",
  "\u{85}",
  "\u{2028}",
  "\u{2029}",
]

test "however a line ends, the site is read whole or refused" (lines: List<Line>, at: u8) {
  (file, site) = write_lines(lines)
  for ending in line_endings {
    for is_only_one in [true, false] {
      var changed = ""
      for index, line in file.lines() {
        changed += line + if is_only_one and index != at % lines.size { "\n" } else { ending }
      }

      parsed = parse_site(changed) catch _ {
        expect not ending.ends_with("\n")
        continue
      }

      expect parsed == site
    }
  }
}

test "a wrong line anywhere refuses the site, and the first is reported" (
  before: List<Line>,
  after: List<Line>,
) {
  file = "{write_lines(before).0}tx Cut\n{write_lines(after).0}rx"
  _ = parse_site(file) catch invalid {
    expect invalid == InvalidLine { number: before.size + 1, problem: :unknown_line }
    return
  }

  panic("the site was accepted")
}
