// Words a finished census or ranking for its reader.
import unicode
import ./exact { is_exact }
import ./gain { is_exact_harm }
import ./harm { Harm }
import ./layout { indented_table, named }
import ./product { max_order, terms }
import ./ranking { Ranked, is_in_order }
import ./shortlist { Listed }
import ./site { Passband, Receiver, Site }
import ./tally { ByOrder, Landings, Tally }

pub fn report(site: Site, tally: Tally) -> Text {
  proved require is_exact(site, tally)

  transmitters = site.transmitters.size.with_noun("transmitter", "transmitters")
  var text = "Examined {products(tally.examined)} of {transmitters}, up to order {max_order}.\n"
  for index, receiver in site.receivers {
    add_receiver_section(edit text, site, receiver, tally.receivers[index])
  }

  text
}

fn products(count: Int) -> Text { count.with_noun("product", "products") }

fn add_receiver_section(edit text: Text, site: Site, receiver: Receiver, landings: Landings) {
  total = landings.by_order.sum()
  text.add(named("\nReceiver ", receiver.name))
  for at, band in receiver.bands {
    add_band(edit text, if at == 0 { ", " } else { " and " }, band)
  }

  text.add(": {products(total)}\n")
  if total == 0 { return }
  listed =
    landings.lowest.ranked().map(product => product_cells(product) + [formula(site, product)])
  text.add(carrier_table(site, landings))
  text.add(product_list(listed, total))
}

fn carrier_table(site: Site, landings: Landings) -> Text {
  var rows: List<List<Text>> = [counts_row("products", landings.by_order)]
  for carrier, counts in landings.by_carrier {
    if counts.sum() > 0 {
      rows.push(counts_row(named("with ", site.transmitters[carrier].name), counts))
    }
  }

  counts_table(rows)
}

pub fn ranking_report(site: Site, ranking: [Ranked]) -> Text {
  proved require is_permutation(ranking.map(ranked => ranked.harm.candidate), site.candidates)
  proved require every ranked in ranking { is_exact_harm(site, ranked.harm) }
  proved require is_in_order(ranking)

  candidates = ranking.size.with_noun("candidate", "candidates")
  transmitters = site.transmitters.size.with_noun("transmitter", "transmitters")
  var text = "Ranked {candidates} for a site of {transmitters}, up to order {max_order}.\n"
  text.add("\n{ranking_table(ranking)}")
  for ranked in ranking { text.add("\n{candidate_section(site, ranked.harm)}") }
  text
}

fn ranking_table(ranking: [Ranked]) -> Text {
  var rows: List<List<Text>> = [["rank"] + header_row("candidate")]
  for ranked in ranking {
    counts = counts_row(named("", ranked.harm.candidate.name), ranked.harm.by_order)
    rows.push([ranked.rank.with_commas()] + counts)
  }

  indented_table(rows, [unicode.Align.right] + counts_alignments)
}

fn candidate_section(site: Site, harm: Harm) -> Text {
  candidate = harm.candidate
  total = harm.by_order.sum()
  var heading = named("Candidate ", candidate.name)
  heading.add(", {candidate.hertz.with_commas()} Hz")
  if candidate.band is some(band) { add_band(edit heading, ", receiving ", band) }
  heading.add(": {total.with_noun("new hit", "new hits")}\n")
  if total == 0 { return heading }

  built = site.with_candidate(candidate)
  rows = harm.by_receiver.map((receiver, counts) => counts_row(in_cell(built, receiver), counts))
  listed = harm.lowest.map(hit => {
    product_cells(hit.product) + [in_cell(built, hit.receiver), formula(built, hit.product)]
  })

  heading + counts_table(rows) + product_list(listed, total)
}

fn in_cell(site: Site, receiver: Int) -> Text { named("in ", site.receivers[receiver].name) }

fn add_band(edit text: Text, prefix: Str, band: Passband) {
  text.add("{prefix}{band.low.with_commas()} to {band.high.with_commas()} Hz")
}

const counts_alignments: List<unicode.Align> =
  [unicode.Align.left] + List.filled(max_order + 1, :right)

fn counts_table(rows: List<List<Text>>) -> Text {
  indented_table([header_row("order")] + rows, counts_alignments)
}

fn header_row(label: Text) -> List<Text> {
  [label] + List.filled_by(max_order, index => "{index + 1}") + ["total"]
}

fn counts_row(label: Str, counts: ByOrder) -> List<Text> {
  var row: List<Text> = [label]
  for count in counts { row.push(count.with_commas()) }
  row + [counts.sum().with_commas()]
}

fn product_cells(product: Listed) -> List<Text> {
  ["order {product.steps.size}", "{product.sum.abs().with_commas()} Hz"]
}

// Each row starts with its product's cells.
fn product_list(rows: [List<Text>], total: Int) -> Text {
  if rows.is_empty() { return "" }
  var text = indented_table(rows, [:left, :right])
  if total > rows.size { text.add("  and {(total - rows.size).with_commas()} more\n") }
  "\n" + text
}

// Writes a product with the sign that makes its frequency positive, and what it adds first, as in
// `2*B - A`.
fn formula(site: Site, listed: Listed) -> Text {
  var added = List<Text>(), subtracted = List<Text>()
  for term in terms(listed.steps) {
    times = if term.coefficient.abs() == 1 { "" } else { "{term.coefficient.abs()}*" }
    multiple = named(times, site.transmitters[term.carrier].name)
    if term.coefficient.sign() == listed.sum.sign() {
      added.push(multiple)
    } else {
      subtracted.push(multiple)
    }
  }

  ([added.join(" + ")] + subtracted).join(" - ")
}
