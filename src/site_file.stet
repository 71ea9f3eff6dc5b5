// Reads the text file that describes a site.
import ./names { Names, is_digits }
import ./problem { Problem }
import ./site { Candidate, CarrierHertz, Passband, Receiver, Site, Transmitter }

pub data InvalidLine { number: Int, problem: Problem }

// Adds the next line of a site's file, which may be blank or have a comment after a `#`.
fn add_line(edit site: Site, edit names: Names, line: [u8]) {
  from line

  // Otherwise a comment would swallow what an editor shows as the lines after it.
  if has_line_break(line.trim()) { fail Problem.stray_break }

  (content, _) = line.cut('#')
  text = content.utf8() else fail Problem.not_utf8
  words = text.words().list()
  match words {
    [] => {}
    ["tx", name, hertz] => {
      names.add_transmitter(name)
      site.transmitters.push(Transmitter { name, hertz: parse_carrier(hertz) })
    }
    ["rx", name, _, _, ..] => {
      names.add_receiver(name)
      site.receivers.push(Receiver { name, bands: parse_bands(words[2..], first_edge: 0) })
    }
    ["try", name, hertz] => {
      names.add_candidate(name)
      site.candidates.push(Candidate { name, hertz: parse_carrier(hertz) })
    }
    ["try", name, hertz, _, _] => {
      names.add_candidate(name)
      carrier = parse_carrier(hertz)
      band = parse_bands(words[2..], first_edge: 1)[0]
      site.candidates.push(Candidate { name, hertz: carrier, band })
    }
    ["try", ..] => fail Problem.malformed_try
    else => fail Problem.unknown_line
  }
}

// Unicode's rules have each of these end a line, as LF does.
const line_breaks: List<Text> = ["\r", "\u{b}", "\u{c}", "\u{85}", "\u{2028}", "\u{2029}"]
const line_break_ends: List<u8> = line_breaks.map(mark => mark.bytes[mark.size - 1])

fn has_line_break(text: [u8]) -> Bool {
  // Most lines have none of their last bytes, and so take one pass. Unlike `has`, this `any` is
  // vectorized.
  if text.count(byte => line_break_ends.any(last => last == byte)) == 0 { return false }
  line_breaks.any(mark => text.contains(mark))
}

fn parse_hertz(digits: Str) -> Int {
  if not is_digits(digits) { fail Problem.not_hertz }
  digits.parse_digits(10) else fail Problem.too_high
}

fn parse_carrier(digits: Str) -> CarrierHertz {
  hertz = parse_hertz(digits)
  if hertz == 0 { fail Problem.zero_carrier }
  CarrierHertz.of(hertz) else fail Problem.too_high
}

fn parse_band(low_digits: Str, high_digits: Str) -> Passband {
  low = parse_hertz(low_digits)
  high = parse_hertz(high_digits)
  if low > high { fail Problem.reversed_band }
  Passband { low, high }
}

// Reads the passbands that end a line's numbers. A mistake in the first is reported even ahead of
// an unpaired edge.
fn parse_bands(numbers: [Str], first_edge: Size) -> List<Passband> {
  edges = numbers[first_edge..]
  var bands: List<Passband> = [parse_band(edges[0], edges[1])]
  if edges.size % 2 != 0 { fail Problem.unpaired_edge }
  for pair in edges[2..].chunks(2) { bands.push(parse_band(pair[0], pair[1])) }
  if may_be_grouped(numbers.size, bands) { fail Problem.grouped_digits }
  bands
}

// A frequency that's split, as in `462 556 250`, leaves words in a row that are below 1,000. If the
// longer line still reads as passbands, it has more than two numbers, and one of those words is a
// high edge.
fn may_be_grouped(number_count: Size, bands: [Passband]) -> Bool {
  number_count > 2 and bands.any(band => band.high < 1000)
}

// Fails at the first line that's wrong, since a census of part of a site would mislead.
pub fn parse_site(file: [u8]) -> Site {
  byte_order_mark = "\u{feff}"
  var site = Site {}, names = Names {}
  for index, line in (file.strip_prefix(byte_order_mark) else file).split('\n').list() {
    add_line(edit site, edit names, line) catch problem {
      fail InvalidLine { number: index + 1, problem }
    }
  }

  site
}
