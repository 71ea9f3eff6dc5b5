// Words a finished census or ranking for its reader.
//
// A report can be very long, so each part is added straight to its one text. Only a table's rows
// and cells are built first, since they have to be measured.
import unicode
import ./exact { is_exact }
import ./gain { is_exact_harm }
import ./harm { Harm }
import ./layout { add_table, printed_name }
import ./product { max_order, terms }
import ./ranking { Ranked, is_in_order }
import ./shortlist { Listed }
import ./site { Passband, Receiver, Site }
import ./tally { ByOrder, Landings, Tally }

pub fn census_report(site: Site, tally: Tally) -> Text {
  proved require is_exact(site, tally)

  transmitters = site.transmitters.size.with_noun("transmitter", "transmitters")
  var text = "Examined {products(tally.examined)} of {transmitters}, up to order {max_order}.\n"
  for index, receiver in site.receivers {
    add_receiver_section(edit text, site, receiver, tally.receivers[index])
  }

  text
}

fn products(count: Int) -> Text { count.with_noun("product", "products") }

fn add_receiver_section(edit text: Text, site: Site, receiver: Receiver, landings: Landings) {
  total = landings.by_order.sum()
  text.add("\nReceiver {printed_name(receiver.name)}, ")
  for at, band in receiver.bands {
    if at > 0 { text.add(" and ") }
    add_band(edit text, band)
  }

  text.add(": {products(total)}\n")
  if total == 0 { return }

  listed =
    landings.lowest.ranked().map(product => product_cells(product) + [formula(site, product)])
  add_counts_table(edit text, carrier_rows(site, landings))
  add_product_list(edit text, listed, total)
}

fn carrier_rows(site: Site, landings: Landings) -> List<List<Text>> {
  var rows: List<List<Text>> = [counts_row("products", landings.by_order)]
  for carrier, counts in landings.by_carrier {
    if counts.sum() > 0 {
      rows.push(counts_row("with {printed_name(site.transmitters[carrier].name)}", counts))
    }
  }

  rows
}

pub fn ranking_report(site: Site, ranking: [Ranked]) -> Text {
  proved require is_permutation(ranking.map(ranked => ranked.harm.candidate), site.candidates)
  proved require every ranked in ranking { is_exact_harm(site, ranked.harm) }
  proved require is_in_order(ranking)

  candidates = ranking.size.with_noun("candidate", "candidates")
  transmitters = site.transmitters.size.with_noun("transmitter", "transmitters")
  var text = "Ranked {candidates} for a site of {transmitters}, up to order {max_order}.\n"
  add_ranking_table(edit text, ranking)
  for ranked in ranking { add_candidate_section(edit text, site, ranked.harm) }
  text
}

fn add_ranking_table(edit text: Text, ranking: [Ranked]) {
  var rows: List<List<Text>> = [["rank"] + header_row("candidate")]
  for ranked in ranking {
    counts = counts_row(printed_name(ranked.harm.candidate.name), ranked.harm.by_order)
    rows.push([ranked.rank.with_commas()] + counts)
  }

  text.add("\n")
  add_table(edit text, rows, [unicode.Align.right] + counts_alignments)
}

fn add_candidate_section(edit text: Text, site: Site, harm: Harm) {
  candidate = harm.candidate
  total = harm.by_order.sum()
  text.add("\nCandidate {printed_name(candidate.name)}, {candidate.hertz.with_commas()} Hz")
  if candidate.band is some(band) {
    text.add(", receiving ")
    add_band(edit text, band)
  }

  text.add(": {total.with_noun("new hit", "new hits")}\n")
  if total == 0 { return }

  built = site.with_candidate(candidate)
  rows = harm.by_receiver.map((receiver, counts) => counts_row(in_cell(built, receiver), counts))
  listed = harm.lowest.map(hit => {
    product_cells(hit.product) + [in_cell(built, hit.receiver), formula(built, hit.product)]
  })

  add_counts_table(edit text, rows)
  add_product_list(edit text, listed, total)
}

fn in_cell(site: Site, receiver: Int) -> Text { "in {printed_name(site.receivers[receiver].name)}" }

fn add_band(edit text: Text, band: Passband) {
  text.add("{band.low.with_commas()} to {band.high.with_commas()} Hz")
}

const counts_alignments: List<unicode.Align> =
  [unicode.Align.left] + List.filled(max_order + 1, :right)

fn add_counts_table(edit text: Text, take rows: List<List<Text>>) {
  add_table(edit text, [header_row("order")] + rows, counts_alignments)
}

fn header_row(label: Text) -> List<Text> {
  [label] + List.filled_by(max_order, index => "{index + 1}") + ["total"]
}

fn counts_row(label: Str, counts: ByOrder) -> List<Text> {
  var row: List<Text> = [label]
  for count in counts { row.push(count.with_commas()) }
  row + [counts.sum().with_commas()]
}

fn product_cells(product: Listed) -> List<Text> {
  ["order {product.steps.size}", "{product.sum.abs().with_commas()} Hz"]
}

// Each row starts with its product's cells.
fn add_product_list(edit text: Text, rows: [List<Text>], total: Int) {
  if rows.is_empty() { return }
  text.add("\n")
  add_table(edit text, rows, [:left, :right])
  if total > rows.size { text.add("  and {(total - rows.size).with_commas()} more\n") }
}

// Writes a product with the sign that makes its frequency positive, and what it adds first, as in
// `2*B - A`.
fn formula(site: Site, listed: Listed) -> Text {
  var added = List<Text>(), subtracted = List<Text>()
  for term in terms(listed.steps) {
    times = if term.coefficient.abs() == 1 { "" } else { "{term.coefficient.abs()}*" }
    multiple = times + printed_name(site.transmitters[term.carrier].name)
    if term.coefficient.sign() == listed.sum.sign() {
      added.push(multiple)
    } else {
      subtracted.push(multiple)
    }
  }

  ([added.join(" + ")] + subtracted).join(" - ")
}
