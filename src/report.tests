import ./census { Plan, take_census }
import ./helpers { site_of }
import ./model { Vector }

fn report_on(site: Site, list_limit: Int) -> Text {
  report(site, take_census(site, list_limit, Plan { task_count: 2 }))
}

test "a formula has what it adds and then what it subtracts, and the rest are counted" {
  site = site_of([1, 15, 225, 3375], [(3134, 3134), (3119, 3121), (3584, 3584)])
  listed =
    report_on(site, 2).lines().filter(line => { line.contains(" Hz  ") or line.ends_with("more") })

  expect listed == [
    "  order 4  3,134 Hz  T3 - T0 - T1 - T2",
    "  order 4  3,120 Hz  T3 - 2*T1 - T2",
    "  order 5  3,119 Hz  T3 - T0 - 2*T1 - T2",
    "  and 1 more",
    "  order 4  3,584 Hz  T2 + T3 - T0 - T1",
  ]
}

// Reads a formula's words as an engineer would, for carriers that are named T0, T1 and so on.
fn read_formula(words: [Str], carrier_count: Size) -> Vector {
  var vector = List.filled(carrier_count, 0)
  for at in 0..words.size by 2 {
    sign = match if at == 0 { "+" } else { words[at - 1] } {
      "+" => 1
      "-" => -1
      else => panic("expected a sign")
    }

    (multiple, some(name)) = words[at].cut('T') else panic("expected a carrier")
    size = if multiple == "" { 1 } else { multiple.strip_suffix("*")?.to_int() else panic("no *") }
    vector[name.to_int() else panic("no such carrier")] += sign * size
  }

  vector
}

// No product of these seven carriers is at zero, so the band takes every shape of formula.
test "each printed formula works out to the order and the frequency that are printed beside it" {
  carriers = [3, 0, 6, 1, 5, 2, 4].map(power => 15.pow(power))
  var printed = List<Vector>()
  for line in report_on(site_of(carriers, [(0, Int.max_value())]), 100_000).lines() {
    words = line.words().list()
    ["order", order, hertz, "Hz", ..] = words else continue
    vector = read_formula(words[4..], carriers.size)
    sum = List.filled_by(carriers.size, carrier => vector[carrier] * carriers[carrier]).sum()
    expect sum.with_commas() == hertz and "{model.order_of(vector)}" == order
    printed.push(model.either_sign(vector))
  }

  expect printed.sorted() == model.all_products(carriers.size).sorted()
}
