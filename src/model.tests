// A slow census in the words of SPEC.md, for tests to compare with. It calls none of the program.
import ./site { Candidate, Passband, Receiver, Site, Transmitter }

// A coefficient for each carrier.
pub type Vector = List<Int>

pub fn order_of(vector: [Int]) -> Int { vector.sum(coefficient => coefficient.abs()) }

// Returns the same vector for a vector and its negation.
pub fn either_sign(vector: Vector) -> Vector {
  negation = vector.map(coefficient => -coefficient)
  if vector > negation { vector } else { negation }
}

pub fn all_products(carrier_count: Size) -> List<Vector> {
  var vectors: List<Vector> = [[]]
  for _ in 0..carrier_count {
    var longer = List<Vector>()
    for vector in vectors {
      room = 7 - order_of(vector)
      for coefficient in -room..=room { longer.push(vector + [coefficient]) }
    }

    vectors = longer
  }

  vectors.filter(vector => order_of(vector) > 0 and vector == either_sign(vector))
}

// These are (D(n, 7) - 1) / 2, where D gives the Delannoy numbers, which count the vectors.
expect List.filled_by(9, count => all_products(count).size)
  == [0, 7, 56, 287, 1120, 3591, 9912, 24_319, 54_272]

pub fn hertz_of(vector: [Int], site: Site) -> i128 {
  var sum = i128(0)
  for carrier, transmitter in site.transmitters { sum += i128(vector[carrier]) * transmitter.hertz }
  sum.abs()
}

pub fn products_in(bands: [Passband], site: Site) -> List<Vector> {
  all_products(site.transmitters.size).filter(vector => {
    hertz = hertz_of(vector, site)
    hertz != 0 and bands.any(band => band.low <= hertz <= band.high)
  })
}

fn count_by_order(vectors: [Vector]) -> [Int; 7] {
  var counts = [0; 7]
  for vector in vectors { counts[order_of(vector) - 1] += 1 }
  counts
}

// Ties go by the first carrier at which two products differ: the one that adds most of it, then
// the one that subtracts most, and then one that leaves it out.
fn rank(vector: Vector, site: Site) -> (Int, i128, List<(Bool, Bool, Int)>) {
  (order_of(vector), hertz_of(vector, site), vector.map(n => (n == 0, n < 0, -n.abs())))
}

pub data Findings { by_order: [Int; 7], by_carrier: List<[Int; 7]>, listed: List<(Vector, i128)> }
pub data Census { examined: Int, receivers: List<Findings> }

fn findings_in(bands: [Passband], site: Site, list_limit: Size) -> Findings {
  landed = products_in(bands, site).sorted_by(vector => rank(vector, site))
  Findings {
    by_order: count_by_order(landed),
    by_carrier: List.filled_by(site.transmitters.size, carrier => {
      count_by_order(landed.filter(vector => vector[carrier] != 0))
    }),
    listed: landed.first_items(list_limit).map(vector => (vector, hertz_of(vector, site))),
  }
}

pub fn census(site: Site, list_limit: Size) -> Census {
  Census {
    examined: all_products(site.transmitters.size).size,
    receivers: site.receivers.map(receiver => findings_in(receiver.bands, site, list_limit)),
  }
}

// The site with the candidate as its last transmitter, and its receiver as the last receiver.
pub fn built(site: Site, candidate: Candidate) -> Site {
  Candidate { name, hertz, band: own_band } = copy candidate
  own: List<Receiver> = if own_band is some(band) { [Receiver { name, bands: [band] }] } else { [] }
  Site {
    transmitters: site.transmitters + [Transmitter { name, hertz }],
    receivers: site.receivers + own,
  }
}

// `rows` has each receiver that gets a hit, and `listed` has each hit's product and receiver.
pub data NewHits { by_order: [Int; 7], rows: List<(Int, [Int; 7])>, listed: List<(Vector, Int)> }

pub fn new_hits(site: Site, candidate: Candidate, list_limit: Size) -> NewHits {
  after = built(site, candidate)
  var hits = List<(Vector, Int)>(), rows = List<(Int, [Int; 7])>()
  for index, receiver in after.receivers {
    is_own = index == site.receivers.size
    landed = products_in(receiver.bands, after).filter(vector => is_own or vector.last() != 0)
    if landed.size > 0 { rows.push((index, count_by_order(landed))) }
    for vector in landed { hits.push((vector, index)) }
  }

  hits.sort_by(((vector, index)) => (rank(vector, after), index))
  NewHits {
    by_order: count_by_order(hits.map(((vector, _)) => vector)),
    rows,
    listed: hits.first_items(list_limit),
  }
}

fn is_better(a: [Int; 7], b: [Int; 7]) -> Bool {
  for index in 0..7 {
    if a[index] != b[index] { return a[index] < b[index] }
  }

  false
}

// Returns each candidate's rank and position in the file, best first.
pub fn ranks(counts: [[Int; 7]]) -> List<(Int, Int)> {
  List
    .filled_by(counts.size, at => {
      (1 + counts.count(other => is_better(other, counts[at])), Int(at))
    })
    .sorted()
}
