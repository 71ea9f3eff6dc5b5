// Proves that spellings are the products of SPEC.md, which are vectors of coefficients. The other
// modules' claims speak only of spellings. Nothing here is built into the program.
part vector_lemmas

import ./exact { carriers_of, hears, is_exact }
import ./product { Step, involves, is_product, signed_hertz, sum_of }
import ./site { Site }
import ./tally { Tally }

spec fn magnitude(n: Int) -> Int { max(n, -n) }

spec fn order_of(vector: [Int]) -> Int { vector.sum(n => magnitude(n)) }

spec fn negated(vector: [Int]) -> [Int] { vector.map(n => -n) }

spec fn weighted_sum(vector: [Int], carriers: [Int]) -> Int {
  last = vector.last() else return 0
  weighted_sum(vector[..vector.size - 1], carriers) + last * (carriers.get(vector.size - 1) else 0)
}

spec fn coefficient(steps: [Int], carrier: Int) -> Int {
  steps.count_of(2 * carrier) - steps.count_of(2 * carrier + 1)
}

// Says whether the steps spell the vector (with a sign of 1) or its negation (with -1).
spec fn spells(steps: [Int], vector: [Int], sign: Int) -> Bool {
  every carrier, n in vector { coefficient(steps, carrier) == sign * n }
}

spec fn run_of(step: Int, count: Int) -> [Int] {
  claim result.size == max(count, 0)
  claim every each_step in result { each_step == step }

  if count <= 0 { [] } else { run_of(step, count - 1) + [step] }
}

// Writes out a vector's steps, whichever sign comes first.
spec fn steps_of(vector: [Int]) -> [Int] {
  claim result.size == order_of(vector)
  claim every step in result { 0 <= step < 2 * vector.size }
  claim is_tidy(result)

  last = vector.last() else return []
  steps_of(vector[..vector.size - 1])
    + run_of(2 * (vector.size - 1) + Int(last < 0), magnitude(last))
}

pub proof fn a_product_has_at_most_one_spelling(a: [Int], b: [Int], vector: [Int]) {
  require is_product(a, vector.size), is_product(b, vector.size)
  require spells(a, vector, 1), spells(b, vector, 1) or spells(b, vector, -1)
  claim a == b

  if spells(b, vector, -1) { first_signs_differ(a, b, vector) }
  same_coefficients_same_steps(a, b, vector)
}

pub proof fn every_product_has_a_spelling(vector: [Int]) {
  require 1 <= order_of(vector) <= 7
  claim (is_product(steps_of(vector), vector.size) and spells(steps_of(vector), vector, 1))
    or (is_product(steps_of(negated(vector)), vector.size)
      and spells(steps_of(negated(vector)), vector, -1))

  // Both are written out in order, so the one whose first step adds is a spelling.
  a = steps_of(vector)
  b = steps_of(negated(vector))
  steps_of_spells(vector)  // This and the next line say that each has the right coefficients.
  steps_of_spells(negated(vector))
  prove order_of(negated(vector)) == order_of(vector)
  first_signs_differ(a, b, vector)
}

pub proof fn a_spelling_has_its_vectors_order_frequency_and_carriers(
  steps: [Int],
  vector: [Int],
  carriers: [Int],
) {
  require is_product(steps, vector.size), spells(steps, vector, 1)
  claim steps.size == order_of(vector)
  claim sum_of(steps, carriers) == weighted_sum(vector, carriers)
  claim every carrier, n in vector { involves(steps, carrier) == (n != 0) }

  steps_of_spells(vector)
  same_coefficients_same_steps(steps, steps_of(vector), vector)
  steps_of_sums(vector, carriers)
  prove every carrier, n in vector { involves(steps, carrier) == (n != 0) } by {
    count_from_coefficient(steps, carrier)
    count_of_positive(steps, 2 * carrier)
  }
}

spec fn spells_either(steps: [Int], vector: [Int]) -> Bool {
  spells(steps, vector, 1) or spells(steps, vector, -1)
}

// The rule of SPEC.md, in its own words. Take any vector, with a coefficient for each carrier. It
// and its negation are counted once between them if they're a product that lands, and else never.
pub proof fn an_exact_tally_has_each_vector_once(
  site: Site,
  tally: Tally,
  receiver: Size,
  vector: [Int],
) {
  require is_exact(site, tally), receiver < tally.receivers.size
  require vector.size == site.transmitters.size
  claim tally.receivers[receiver].recorded.count(steps => spells_either(steps, vector)) == Int(
    1 <= order_of(vector) <= 7 and hears(site, receiver, weighted_sum(vector, carriers_of(site)))
  )

  recorded = tally.receivers[receiver].recorded
  if 1 <= order_of(vector) <= 7 {
    every_product_has_a_spelling(vector)
    spelling = if is_product(steps_of(vector), vector.size) {
      steps_of(vector)
    } else {
      steps_of(negated(vector))
    }

    either_spelling_agrees(spelling, vector, carriers_of(site))
    prove every steps in recorded { spells_either(steps, vector) == (steps == spelling) } by {
      if spells_either(steps, vector) { either_spelling_is_unique(steps, spelling, vector) }
    }

    prove recorded.count(steps => spells_either(steps, vector)) == recorded.count_of(spelling)
    prove tally.times_counted(receiver, spelling) == recorded.count_of(spelling)
  } else {
    prove every steps in recorded { not spells_either(steps, vector) } by {
      if spells_either(steps, vector) { either_spelling_agrees(steps, vector, []) }
    }
  }
}

// So the rule above leaves nothing out.
pub proof fn all_steps_spell_a_vector(steps: [Int], carrier_count: Size) {
  claim spells(steps, range_list(0, carrier_count).map(carrier => coefficient(steps, carrier)), 1)
}
