// A slow census in the words of SPEC.md, for tests to compare with. It calls none of the program.
import ./site { Passband, Receiver, Site, Transmitter }
import ./tally { Landings, Tally }

// A coefficient for each carrier.
pub type Vector = List<Int>

pub fn order_of(vector: [Int]) -> Int { vector.sum(coefficient => coefficient.abs()) }

// Returns the same vector for a vector and its negation.
pub fn either_sign(vector: Vector) -> Vector {
  negation = vector.map(coefficient => -coefficient)
  if vector > negation { vector } else { negation }
}

pub fn all_products(carrier_count: Size) -> List<Vector> {
  var vectors: List<Vector> = [[]]
  for _ in 0..carrier_count {
    var longer = List<Vector>()
    for vector in vectors {
      room = 7 - order_of(vector)
      for coefficient in -room..=room { longer.push(vector + [coefficient]) }
    }

    vectors = longer
  }

  vectors.filter(vector => order_of(vector) > 0 and vector == either_sign(vector))
}

// These are (D(n, 7) - 1) / 2, where D gives the Delannoy numbers, which count the vectors.
expect [0, 1, 2, 3, 4].map(count => all_products(count).size) == [0, 7, 56, 287, 1120]

pub fn hertz_of(vector: [Int], site: Site) -> i128 {
  var sum = i128(0)
  for carrier, transmitter in site.transmitters { sum += i128(vector[carrier]) * transmitter.hertz }
  sum.abs()
}

pub fn products_in(band: Passband, site: Site) -> List<Vector> {
  all_products(site.transmitters.size).filter(vector => {
    hertz = hertz_of(vector, site)
    hertz != 0 and band.low <= hertz <= band.high
  })
}

fn count_by_order(vectors: [Vector]) -> [Int; 7] {
  var counts = [0; 7]
  for vector in vectors { counts[order_of(vector) - 1] += 1 }
  counts
}

fn landings_in(band: Passband, site: Site) -> Landings {
  landed = products_in(band, site)
  Landings {
    by_order: count_by_order(landed),
    by_carrier: List.filled_by(site.transmitters.size, carrier => {
      count_by_order(landed.filter(vector => vector[carrier] != 0))
    }),
  }
}

pub fn census(site: Site) -> Tally {
  Tally {
    examined: all_products(site.transmitters.size).size,
    receivers: site.receivers.map(receiver => landings_in(receiver.band, site)),
  }
}

pub fn site_of(carriers: [Int], bands: [(Int, Int)]) -> Site {
  var site = Site {}
  for index, hertz in carriers {
    site.transmitters.push(Transmitter { name: "T{index}", hertz })
  }

  for index, (low, high) in bands {
    site.receivers.push(Receiver { name: "R{index}", band: Passband { low, high } })
  }

  site
}

// With so few frequencies, products often coincide, cancel to zero or fall on an edge.
pub type Low = Int where 1 <= it <= 12
pub type Edge = Int where 0 <= it <= 40

pub data CrowdedSite { carriers: List<Low>, edges: List<(Edge, Edge)> }
  where carriers.size <= 4, edges.size <= 3

pub fn CrowdedSite.site(self) -> Site {
  site_of(@carriers, @edges.map(((a, b)) => (min(a, b), max(a, b))))
}
