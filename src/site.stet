// A radio site, and the text file that describes one.
import unicode

// The most that a carrier can be if seven of them are to add up exactly in 64 bits.
pub const max_carrier_hertz = Int.max_value() / 7

pub type CarrierHertz = Int where 1 <= it <= max_carrier_hertz

// Both edges belong to the band.
pub data Passband { low: Int, high: Int } where 0 <= low <= high

pub data Transmitter { name: Text, hertz: CarrierHertz }

// The bands are as they were written, so they may be in any order, and may overlap. The first is
// kept out of the list, since allocating one for every receiver slows down a site that has many.
pub data Receiver { name: Text, band: Passband, more_bands: List<Passband> = [] }

// A transmitter that might be added. If it has a band it's a repeater, with a receiver of its own.
pub data Candidate { name: Text, hertz: CarrierHertz, band: Passband? = none }

pub data Site {
  transmitters: List<Transmitter> = [],
  receivers: List<Receiver> = [],
  candidates: List<Candidate> = [],
}

// Returns the site as it would be if that candidate were built, and no other.
pub fn Site.with_candidate(self, candidate: Candidate) -> Site {
  var site = Site { transmitters: @transmitters, receivers: @receivers }
  site.transmitters.push(Transmitter { name: candidate.name, hertz: candidate.hertz })
  if candidate.band is some(band) { site.receivers.push(Receiver { name: candidate.name, band }) }
  site
}

pub table Problem  | message: Str {
  not_utf8         | "the line isn't UTF-8"
  stray_break      | "lines must end with LF or CR LF, and no other kind of line break"
  unknown_line     | "expected `tx NAME HERTZ` or `rx NAME LOW HIGH`"
  malformed_try    | "expected `try NAME HERTZ` or `try NAME HERTZ LOW HIGH`"
  unpaired_edge    | "the last edge has no partner, and each passband needs `LOW HIGH`"
  invisible_name   | "the name has an invisible character, such as a zero-width space"
  unprintable_name | "the name has a control character"
  formula_name     | "a transmitter's name can't have a space, or start like `+A`, `-A` or `2*A`"
  spaced_name      | "a receiver's name can't have a no-break or other Unicode space"
  repeated_name    | "the name is already in use"
  not_hertz        | "a frequency must be whole hertz, in digits only"
  too_high         | "the frequency is too high to work with exactly"
  zero_carrier     | "a transmitter's frequency must be above 0"
  reversed_band    | "the low edge is above the high edge"
  grouped_digits   | "digits can't be in groups, so a high edge here must be at least 1,000 Hz"
}

pub data InvalidLine { number: Int, problem: Problem }

// The names that earlier lines have used. A candidate's is in both sets, since nothing may share
// it.
data Names { transmitters: Set<Text> = Set(), receivers: Set<Text> = Set() }

fn Names.add_transmitter(edit self, name: Str) {
  check_name(name, if_spaced: :formula_name)
  if reads_as_formula(name) { fail Problem.formula_name }
  if not @transmitters.add(name) { fail Problem.repeated_name }
}

fn Names.add_receiver(edit self, name: Str) {
  check_name(name, if_spaced: :spaced_name)
  if not @receivers.add(name) { fail Problem.repeated_name }
}

fn Names.add_candidate(edit self, name: Str) {
  @add_transmitter(name)
  @add_receiver(name)
}

// Adds the next line of a site's file, which may be blank or have a comment after a `#`.
fn Site.add_line(edit self, line: [u8], edit names: Names) {
  // Otherwise a comment would swallow what an editor shows as the lines after it.
  if has_line_break(line.trim()) { fail Problem.stray_break }

  (content, _) = line.cut('#')
  text = content.utf8() else fail Problem.not_utf8
  words = text.words().list()
  match words {
    [] => {}
    ["tx", name, hertz] => {
      names.add_transmitter(name)
      @transmitters.push(Transmitter { name, hertz: parse_carrier(hertz) })
    }
    ["rx", name, low, high, ..] => {
      names.add_receiver(name)
      band = parse_band(low, high)
      more_bands = parse_bands(words[4..])
      if not more_bands.is_empty() {
        check_ungrouped(band)
        for other in more_bands { check_ungrouped(other) }
      }

      @receivers.push(Receiver { name, band, more_bands })
    }
    ["try", name, hertz] => {
      names.add_candidate(name)
      @candidates.push(Candidate { name, hertz: parse_carrier(hertz) })
    }
    ["try", name, hertz, low, high] => {
      names.add_candidate(name)
      carrier = parse_carrier(hertz)
      band = parse_band(low, high)
      check_ungrouped(band)
      @candidates.push(Candidate { name, hertz: carrier, band })
    }
    ["try", ..] => fail Problem.malformed_try
    else => fail Problem.unknown_line
  }
}

fn has_line_break(text: [u8]) -> Bool {
  // Each ends with one of these bytes, so most lines take one pass.
  if text.count(byte => byte is 0xb..=0xd | 0x85 | 0xa8 | 0xa9) == 0 { return false }
  ["\r", "\u{b}", "\u{c}", "\u{85}", "\u{2028}", "\u{2029}"].any(mark => text.contains(mark))
}

// Only ASCII's spaces end a word, so any other would join what looks like the next word to a name.
fn check_name(name: Str, if_spaced: Problem) {
  var has_control = false, has_space = false
  for char in name.chars {
    if char is '!'..='~' { continue }  // Most are, and this spares them the lookups.
    if unicode.is_default_ignorable(char) { fail Problem.invisible_name }
    if char.is_unsafe_to_print() { has_control = true }
    if char.is_space() { has_space = true }
  }

  if has_control { fail Problem.unprintable_name }
  if has_space { fail if_spaced }
}

// The report writes formulas such as `2*A - B` with the transmitters' names as they are.
fn reads_as_formula(name: Str) -> Bool {
  (before_star, after_star) = name.cut('*')
  has_multiple = after_star is not none and is_digits(before_star)
  has_sign = name.starts_with("+") or name.starts_with("-")
  has_multiple or has_sign
}

fn is_digits(text: Str) -> Bool {
  not text.is_empty() and text.bytes.all(byte => byte.is_digit())
}

fn parse_hertz(digits: Str) -> Int {
  if not is_digits(digits) { fail Problem.not_hertz }
  digits.parse_digits(10) else fail Problem.too_high
}

fn parse_carrier(digits: Str) -> CarrierHertz {
  hertz = parse_hertz(digits)
  if hertz == 0 { fail Problem.zero_carrier }
  CarrierHertz.of(hertz) else fail Problem.too_high
}

fn parse_band(low_digits: Str, high_digits: Str) -> Passband {
  low = parse_hertz(low_digits)
  high = parse_hertz(high_digits)
  if low > high { fail Problem.reversed_band }
  Passband { low, high }
}

fn parse_bands(edges: [Str]) -> List<Passband> {
  if edges.size % 2 != 0 { fail Problem.unpaired_edge }
  edges.chunks(2).map(pair => parse_band(pair[0], pair[1]))
}

// A frequency that's split, as in `462 556 250`, leaves words in a row that are below 1,000. If the
// longer line still reads as passbands, one of those words is a high edge.
fn check_ungrouped(band: Passband) {
  if band.high < 1000 { fail Problem.grouped_digits }
}

// Fails at the first line that's wrong, since a census of part of a site would mislead.
pub fn parse_site(file: [u8]) -> Site {
  byte_order_mark = "\u{feff}"
  var site = Site {}, names = Names {}
  for index, line in (file.strip_prefix(byte_order_mark) else file).split('\n').list() {
    site.add_line(line, edit names) catch problem {
      fail InvalidLine { number: index + 1, problem }
    }
  }

  site
}
