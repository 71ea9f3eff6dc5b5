// The smaller facts that vectors.stet's proofs use.
part of vectors

// Any two steps of a spelling are in order, and don't cancel.
spec fn is_tidy(steps: [Int]) -> Bool {
  every j in 0..steps.size {
    every i in 0..j { steps[i] == steps[j] or steps[i] / 2 < steps[j] / 2 }
  }
}

// A step is there as often as its carrier's coefficient says.
proof fn count_from_coefficient(steps: [Int], carrier: Int) {
  require is_tidy(steps), carrier >= 0
  claim steps.count_of(2 * carrier) == max(coefficient(steps, carrier), 0)
  claim steps.count_of(2 * carrier + 1) == max(-coefficient(steps, carrier), 0)
}

proof fn run_counts(step: Int, count: Int, other: Int) {
  require count >= 0
  claim run_of(step, count).count_of(other) == if other == step { count } else { 0 }
}

proof fn steps_of_spells(vector: [Int]) {
  claim spells(steps_of(vector), vector, 1)

  if vector.last() is some(last) {
    rest = vector[..vector.size - 1]
    step = 2 * rest.size + Int(last < 0)
    steps_of_spells(rest)
    prove every carrier, n in vector { coefficient(steps_of(vector), carrier) == n } by {
      run_counts(step, magnitude(last), 2 * carrier)
      run_counts(step, magnitude(last), 2 * carrier + 1)
    }
  }
}

proof fn first_signs_differ(a: [Int], b: [Int], vector: [Int]) {
  require a.size > 0, b.size > 0, is_tidy(a), is_tidy(b)
  require 0 <= a[0] < 2 * vector.size, 0 <= b[0] < 2 * vector.size
  require spells(a, vector, 1), spells(b, vector, -1)
  claim a[0] % 2 != b[0] % 2

  count_from_coefficient(a, a[0] / 2)
  count_from_coefficient(a, b[0] / 2)

  // Both start at the lowest carrier whose coefficient isn't zero.
  prove a[0] / 2 == b[0] / 2
}

proof fn steps_of_sums(vector: [Int], carriers: [Int]) {
  claim sum_of(steps_of(vector), carriers) == weighted_sum(vector, carriers)

  if vector.last() is some(last) {
    rest = vector[..vector.size - 1]
    steps_of_sums(rest, carriers)
    run_sums(2 * rest.size + Int(last < 0), magnitude(last), carriers)
  }
}

proof fn run_sums(step: Int, count: Int, carriers: [Int]) {
  require count >= 0
  claim sum_of(run_of(step, count), carriers) == count * signed_hertz(step, carriers)
}

proof fn same_coefficients_same_steps(a: [Int], b: [Int], vector: [Int]) {
  require is_tidy(a), is_tidy(b), spells(a, vector, 1), spells(b, vector, 1)
  require every step in a + b { 0 <= step < 2 * vector.size }
  claim a == b

  // They have the same steps, and both are sorted.
  permutation_sorted(a, b, (x, y) => x < y)
}

proof fn negation_keeps_order_and_frequency(vector: [Int], carriers: [Int]) {
  claim order_of(negated(vector)) == order_of(vector)
  claim weighted_sum(negated(vector), carriers) == -weighted_sum(vector, carriers)

  if vector.size > 0 {
    negation_keeps_order_and_frequency(vector[..vector.size - 1], carriers)
  }
}

proof fn either_spelling_agrees(steps: [Int], vector: [Int], carriers: [Int]) {
  require is_product(steps, vector.size), spells_either(steps, vector)
  claim steps.size == order_of(vector)
  claim magnitude(sum_of(steps, carriers)) == magnitude(weighted_sum(vector, carriers))

  negation_keeps_order_and_frequency(vector, carriers)
  spelled = if spells(steps, vector, 1) { vector } else { negated(vector) }
  a_spelling_has_its_vectors_order_frequency_and_carriers(steps, spelled, carriers)
}

proof fn either_spelling_is_unique(a: [Int], b: [Int], vector: [Int]) {
  require is_product(a, vector.size), is_product(b, vector.size)
  require spells_either(a, vector), spells_either(b, vector)
  claim a == b

  spelled = if spells(a, vector, 1) { vector } else { negated(vector) }
  a_product_has_at_most_one_spelling(a, b, spelled)
}
