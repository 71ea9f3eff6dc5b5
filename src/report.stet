// Words a finished census for its reader.
import unicode
import ./exact { is_exact }
import ./product { max_order, terms }
import ./shortlist { Listed }
import ./site { Receiver, Site }
import ./tally { ByOrder, Landings, Tally }

pub fn report(site: Site, tally: Tally) -> Text {
  proved require is_exact(site, tally)

  transmitters = site.transmitters.size.with_noun("transmitter", "transmitters")
  var text = "Examined {products(tally.examined)} of {transmitters}, up to order {max_order}.\n"
  for index, receiver in site.receivers {
    text.add("\n{receiver_section(site, receiver, tally.receivers[index])}")
  }

  text
}

fn products(count: Int) -> Text { count.with_noun("product", "products") }

fn receiver_section(site: Site, receiver: Receiver, landings: Landings) -> Text {
  total = landings.by_order.sum()
  band = "{receiver.band.low.with_commas()} to {receiver.band.high.with_commas()} Hz"
  heading = "Receiver {receiver.name}, {band}: {products(total)}\n"
  if total == 0 { return heading }
  heading + counts_table(site, landings) + product_list(site, landings.lowest.ranked(), total)
}

fn counts_table(site: Site, landings: Landings) -> Text {
  var rows: List<List<Text>> = [
    ["order"] + List.filled_by(max_order, index => "{index + 1}") + ["total"],
    counts_row("products", landings.by_order),
  ]

  for carrier, counts in landings.by_carrier {
    if counts.sum() > 0 {
      rows.push(counts_row("with {site.transmitters[carrier].name}", counts))
    }
  }

  indent(unicode.format_table(rows, [unicode.Align.left] + List.filled(max_order + 1, :right)))
}

fn counts_row(label: Str, counts: ByOrder) -> List<Text> {
  var row: List<Text> = [label]
  for count in counts { row.push(count.with_commas()) }
  row + [counts.sum().with_commas()]
}

fn product_list(site: Site, ranked: [Listed], total: Int) -> Text {
  if ranked.is_empty() { return "" }
  rows: List<List<Text>> = ranked.map(listed => [
    "order {listed.steps.size}",
    "{listed.sum.abs().with_commas()} Hz",
    formula(site, listed),
  ])

  var text = unicode.format_table(rows, [:left, :right])
  if total > ranked.size { text.add("and {(total - ranked.size).with_commas()} more\n") }
  "\n" + indent(text)
}

// Writes a product with the sign that makes its frequency positive, and what it adds first, as in
// `2*B - A`.
fn formula(site: Site, listed: Listed) -> Text {
  var added = List<Text>(), subtracted = List<Text>()
  for term in terms(listed.steps) {
    name = site.transmitters[term.carrier].name
    multiple = if term.coefficient.abs() == 1 { name } else { "{term.coefficient.abs()}*{name}" }
    if term.coefficient.sign() == listed.sum.sign() {
      added.push(multiple)
    } else {
      subtracted.push(multiple)
    }
  }

  ([added.join(" + ")] + subtracted).join(" - ")
}

fn indent(text: Str) -> Text { text.lines().map(line => "  {line}\n").join("") }
