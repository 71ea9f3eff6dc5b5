import ./helpers { as_census }

test "a product counts once for its order, and once for each of its carriers" {
  var landings = Landings.new(3, 0)
  landings.record([0, 0, 5], 10)              // 2A - C
  landings.record([2, 4, 4], 10)              // B + 2C
  landings.record([2, 2, 2, 2, 2, 2, 2], 10)  // 7B
  expect landings.by_order == [0, 0, 2, 0, 0, 0, 1]
  expect landings.by_carrier
    == [[0, 0, 1, 0, 0, 0, 0], [0, 0, 1, 0, 0, 0, 1], [0, 0, 2, 0, 0, 0, 0]]
}

table Sample | steps: List<Step> {
  a          | [0]
  b          | [2]
  a_less_b   | [0, 3]
  a_and_b    | [0, 2]
  seventh    | [0, 0, 0, 0, 3, 3, 3]
}

type Landing { sample: Sample, is_in_second: Bool }

fn tally_of(landings: [Landing]) -> Tally {
  var tally = Tally.new(2, 2, 3)
  for landing in landings {
    tally.examined += 1
    tally.receivers[Int(landing.is_in_second)].record(landing.sample.steps, 10)
  }

  tally
}

test "two tallies add up to the tally of all their products" (
  first: List<Landing>,
  second: List<Landing>,
) {
  var total = tally_of(first)
  total.absorb(tally_of(second))
  expect as_census(total) == as_census(tally_of(first + second))
}
