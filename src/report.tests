import ./census { Plan, take_census }
import ./helpers { band, site_of }
import ./model { Vector }
import ./scope { Scope }
import ./site_file { parse_site }

fn report_on(site: Site, list_limit: Int) -> Text {
  census_report(site, take_census(Scope.whole(site), list_limit, Plan { task_count: 2 }))
}

test "a formula has what it adds and then what it subtracts, and the rest are counted" {
  site = site_of([1, 15, 225, 3375], [[band(3134, 3134)], [band(3119, 3121)], [band(3584, 3584)]])
  listed =
    report_on(site, 2).lines().filter(line => { line.contains(" Hz  ") or line.ends_with("more") })

  expect listed == [
    "  order 4  3,134 Hz  T3 - T0 - T1 - T2",
    "  order 4  3,120 Hz  T3 - 2*T1 - T2",
    "  order 5  3,119 Hz  T3 - T0 - 2*T1 - T2",
    "  and 1 more",
    "  order 4  3,584 Hz  T2 + T3 - T0 - T1",
  ]
}

// Reads a formula's words as an engineer would, who takes anything like arithmetic for arithmetic.
fn read_formula(words: [Str], site: Site) -> Vector {
  var vector = List.filled(site.transmitters.size, 0)
  for at in 0..words.size by 2 {
    sign = match if at == 0 { "+" } else { words[at - 1] } {
      "+" => 1
      "-" => -1
      else => panic("expected a sign")
    }

    (size, name) = read_term(words[at])
    carrier = site.transmitters.find_where(tx => tx.name == name) else panic("no such carrier")
    vector[carrier] += sign * size
  }

  vector
}

// Returns the multiple and the name in a word such as `A`, `2*A` or `-A`.
fn read_term(word: Str) -> (Int, Str) {
  if word.cut('*') is (multiple, some(name)) and multiple.to_float() is not none {
    return (multiple.to_int() else panic("no product has such a multiple"), name)
  }

  if word.strip_prefix("-") is some(name) { (-1, name) } else { (1, word.trim_prefix("+")) }
}

// Checks each listed formula against the order and frequency beside it, and returns their vectors.
fn work_out_formulas(site: Site) -> List<Vector> {
  var printed = List<Vector>()
  for line in report_on(site, 100_000).lines() {
    words = unicode.words(line)
    ["order", order, hertz, "Hz", ..] = words else continue
    vector = read_formula(words[4..], site)
    sum = List.filled_by(vector.size, at => vector[at] * site.transmitters[at].hertz).sum()
    expect sum.with_commas() == hertz and "{model.order_of(vector)}" == order
    printed.push(model.either_sign(vector))
  }

  printed.sorted()
}

// No product of these seven carriers is at zero, so the band takes every shape of formula.
test "each printed formula works out to the order and the frequency that are printed beside it" {
  carriers = [3, 0, 6, 1, 5, 2, 4].map(power => 15.pow(power))
  site = site_of(carriers, [[band(0, Int.max_value())]])
  expect work_out_formulas(site) == model.all_products(carriers.size).sorted()
}

// Every name is tried that's up to three of these.
const name_pieces: List<Text> = ["", "A", "2", "18446744073709551616", "*", "+", "-", "\u{a0}"]

test "whatever name a site is accepted with, its formulas read as the products that they are" {
  last = name_pieces[each(1..name_pieces.size)]
  for first in name_pieces {
    for second in name_pieces {
      name = first + second + last
      site = parse_site("tx A 1\ntx {name} 15\nrx R 0 105\n") catch _ { continue }
      expect work_out_formulas(site) == model.all_products(2).sorted()
    }
  }
}
