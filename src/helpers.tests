// Builds sites for tests, and puts the program's answers in the model's terms.
import ./model { Census, Findings, Vector }
import ./product { Step, terms }
import ./site { Candidate, Passband, Receiver, Site, Transmitter }
import ./tally { Tally }

pub fn vector_of(product: [Step], carrier_count: Size) -> Vector {
  var vector = List.filled(carrier_count, 0)
  for term in terms(product) { vector[term.carrier] += term.coefficient }
  vector
}

pub fn as_census(tally: Tally) -> Census {
  receivers = tally.receivers.map(landings => Findings {
    by_order: landings.by_order,
    by_carrier: landings.by_carrier,
    listed: landings.lowest.ranked().map(listed => {
      (vector_of(listed.steps, landings.by_carrier.size), i128(listed.sum.abs()))
    }),
  })

  Census { examined: tally.examined, receivers }
}

// Each band has a receiver to itself.
pub fn site_of(carriers: [Int], bands: [(Int, Int)]) -> Site {
  scanning_site_of(carriers, bands.map(band => List.filled(1, band)))
}

// Each receiver has a list of bands.
pub fn scanning_site_of(carriers: [Int], receivers: [List<(Int, Int)>]) -> Site {
  var site = Site {}
  for index, hertz in carriers {
    site.transmitters.push(Transmitter { name: "T{index}", hertz })
  }

  for index, edges in receivers {
    bands = edges.map(((low, high)) => Passband { low, high })
    site.receivers.push(Receiver { name: "R{index}", bands })
  }

  site
}

pub fn with_tries(take site: Site, tries: [(Int, (Int, Int)?)]) -> Site {
  for index, (hertz, edges) in tries {
    band = edges.map(((a, b)) => Passband { low: min(a, b), high: max(a, b) })
    site.candidates.push(Candidate { name: "C{index}", hertz, band })
  }

  site
}

pub fn edges_text(bands: [Passband]) -> Text {
  bands.map(band => "{band.low} {band.high}").join(" ")
}

pub fn file_of(site: Site) -> Text {
  var file = ""
  for tx in site.transmitters { file.add("tx {tx.name} {tx.hertz}\n") }
  for rx in site.receivers { file.add("rx {rx.name} {edges_text(rx.bands)}\n") }
  for candidate in site.candidates {
    edges = if candidate.band is some(band) { " {band.low} {band.high}" } else { "" }
    file.add("try {candidate.name} {candidate.hertz}{edges}\n")
  }

  file
}

// With so few frequencies, products often coincide, cancel to zero or fall on an edge.
pub type Low = Int where 1 <= it <= 12
pub type Edge = Int where 0 <= it <= 40

pub type FewPairs = List<(Edge, Edge)> where 1 <= it.size <= 3

pub data CrowdedSite { carriers: List<Low>, receivers: List<FewPairs> }
  where carriers.size <= 4, receivers.size <= 3

pub fn CrowdedSite.site(self) -> Site {
  receivers = @receivers.map(pairs => pairs.map(((a, b)) => (Int(min(a, b)), Int(max(a, b)))))
  scanning_site_of(@carriers, receivers)
}

pub data CrowdedTrial { crowded: CrowdedSite, tries: List<(Low, (Edge, Edge)?)> }
  where 1 <= tries.size <= 4

pub fn CrowdedTrial.site(self) -> Site {
  with_tries(
    @crowded.site(),
    @tries.map(((hertz, edges)) => (Int(hertz), edges.map(((a, b)) => (Int(a), Int(b))))),
  )
}

// Whether a raised band reaches down, and up, to 1 Hz short of a product that it doesn't hold.
// Otherwise that edge is on a product that it does.
pub data Slack { below: Bool, above: Bool }

const scale = 2000

fn raised_band(band: Passband, slack: Slack) -> Passband {
  low = scale * band.low - if slack.below and band.low > 0 { scale - 1 } else { 0 }
  high = scale * band.high + if slack.above or band.high == 0 { scale - 1 } else { 0 }
  Passband { low, high }
}

// Returns a site in which the same products land, and whose passbands are high enough for a file.
pub fn raised(take site: Site, slack: Slack) -> Site {
  for edit transmitter in site.transmitters { transmitter.hertz *= scale }
  for edit receiver in site.receivers {
    receiver.bands = receiver.bands.map(band => raised_band(band, slack))
  }

  for edit candidate in site.candidates {
    candidate.hertz *= scale
    candidate.band = candidate.band.map(band => raised_band(band, slack))
  }

  site
}
