// A slow census in the words of SPEC.md, for tests to compare with. It calls none of the program.

// A coefficient for each carrier.
pub type Vector = List<Int>

pub fn order_of(vector: [Int]) -> Int { vector.sum(coefficient => coefficient.abs()) }

// Returns the same vector for a vector and its negation.
pub fn either_sign(vector: Vector) -> Vector {
  negation = vector.map(coefficient => -coefficient)
  if vector > negation { vector } else { negation }
}

pub fn all_products(carrier_count: Size) -> List<Vector> {
  var vectors: List<Vector> = [[]]
  for _ in 0..carrier_count {
    var longer = List<Vector>()
    for vector in vectors {
      room = 7 - order_of(vector)
      for coefficient in -room..=room { longer.push(vector + [coefficient]) }
    }

    vectors = longer
  }

  vectors.filter(vector => order_of(vector) > 0 and vector == either_sign(vector))
}

// These are (D(n, 7) - 1) / 2, where D gives the Delannoy numbers, which count the vectors.
expect [0, 1, 2, 3, 4].map(count => all_products(count).size) == [0, 7, 56, 287, 1120]
