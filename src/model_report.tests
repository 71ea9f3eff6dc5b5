// The report that README.md describes, made from the slow model. It calls none of the program, and
// has one space between words, since other tests check how the columns line up.
import ./model { Findings, NewHits, Vector, order_of }
import ./site { Candidate, Site }

pub fn single_spaced(text: Str) -> List<Text> {
  text.lines().map(line => line.words().list().join(" "))
}

pub fn expected_lines(site: Site, list_limit: Size) -> List<Text> {
  census = model.census(site, list_limit)
  transmitters = counted(site.transmitters.size, "transmitter")
  var lines = List<Text>()
  lines.push("Examined {counted(census.examined, "product")} of {transmitters}, up to order 7.")
  for index, receiver in site.receivers {
    findings = census.receivers[index]
    total = findings.by_order.sum()
    var title = "Receiver {printed(receiver.name)},"
    for at, band in receiver.bands {
      if at > 0 { title.add(" and") }
      title.add(" {band.low.with_commas()} to {band.high.with_commas()} Hz")
    }

    lines += ["", "{title}: {counted(total, "product")}"]
    if total > 0 { lines += table_lines(findings, site) }
    if findings.listed.size > 0 { lines += list_lines(findings, site) }
  }

  lines
}

// The first and the last code point of each.
pub const right_to_left_blocks: List<(Int, Int)> = [
  (0x590, 0x8ff),
  (0xfb1d, 0xfdff),
  (0xfe70, 0xfeff),
  (0x10800, 0x10fff),
  (0x1e800, 0x1efff),
]

fn printed(name: Str) -> Text {
  for char in name.chars {
    for (first, last) in right_to_left_blocks {
      if first <= Int(char) <= last { return "\u{200e}{name}\u{200e}" }
    }
  }

  name
}

fn counted(count: Int, noun: Str) -> Text {
  if count == 1 { "1 {noun}" } else { "{count.with_commas()} {noun}s" }
}

fn row(label: Str, counts: [Int]) -> Text {
  "{label} {counts.map(count => count.with_commas()).join(" ")} {counts.sum().with_commas()}"
}

fn table_lines(findings: Findings, site: Site) -> List<Text> {
  var lines: List<Text> = ["order 1 2 3 4 5 6 7 total", row("products", findings.by_order)]
  for carrier, counts in findings.by_carrier {
    if counts != [0; 7] {
      lines.push(row("with {printed(site.transmitters[carrier].name)}", counts))
    }
  }

  lines
}

fn list_lines(findings: Findings, site: Site) -> List<Text> {
  var lines: List<Text> = [""]
  for (vector, hertz) in findings.listed {
    lines.push("order {order_of(vector)} {Int(hertz).with_commas()} Hz {formula(vector, site)}")
  }

  unlisted = findings.by_order.sum() - findings.listed.size
  if unlisted != 0 { lines.push("and {unlisted.with_commas()} more") }
  lines
}

pub fn expected_ranking_lines(site: Site, list_limit: Size) -> List<Text> {
  all_hits = site.candidates.map(candidate => model.new_hits(site, candidate, list_limit))
  candidates = counted(site.candidates.size, "candidate")
  transmitters = counted(site.transmitters.size, "transmitter")
  var lines = List<Text>(), sections = List<Text>()
  lines.push("Ranked {candidates} for a site of {transmitters}, up to order 7.")
  lines += ["", "rank candidate 1 2 3 4 5 6 7 total"]
  for (rank, at) in model.ranks(all_hits.map(hits => hits.by_order)) {
    name = printed(site.candidates[at].name)
    lines.push(row("{rank.with_commas()} {name}", all_hits[at].by_order))
    sections += candidate_lines(site, site.candidates[at], all_hits[at])
  }

  lines + sections
}

fn candidate_lines(site: Site, candidate: Candidate, hits: NewHits) -> List<Text> {
  after = model.built(site, candidate)
  total = hits.by_order.sum()
  var title = "Candidate {printed(candidate.name)}, {candidate.hertz.with_commas()} Hz"
  if candidate.band is some(band) {
    title.add(", receiving {band.low.with_commas()} to {band.high.with_commas()} Hz")
  }

  var lines: List<Text> = ["", "{title}: {counted(total, "new hit")}"]
  if total > 0 { lines.push("order 1 2 3 4 5 6 7 total") }
  for (at, counts) in hits.rows {
    lines.push(row("in {printed(after.receivers[at].name)}", counts))
  }

  if hits.listed.is_empty() { return lines }

  lines.push("")
  for (vector, at) in hits.listed {
    receiver = printed(after.receivers[at].name)
    place = "{Int(model.hertz_of(vector, after)).with_commas()} Hz in {receiver}"
    lines.push("order {order_of(vector)} {place} {formula(vector, after)}")
  }

  unlisted = total - hits.listed.size
  if unlisted != 0 { lines.push("and {unlisted.with_commas()} more") }
  lines
}

fn formula(vector: Vector, site: Site) -> Text {
  var sum = 0
  for carrier, transmitter in site.transmitters { sum += vector[carrier] * transmitter.hertz }

  var text = ""
  for (sign, operator) in [(sum.sign(), " + "), (-sum.sign(), " - ")] {
    for carrier, transmitter in site.transmitters {
      multiple = sign * vector[carrier]
      if multiple <= 0 { continue }
      if text != "" { text.add(operator) }
      if multiple > 1 { text.add("{multiple}*") }
      text.add(printed(transmitter.name))
    }
  }

  text
}
