// Builds sites for tests, and puts the program's answers in the model's terms.
import ./model { Census, Findings, Vector }
import ./product { Step, terms }
import ./site { Candidate, Passband, Receiver, Site, Transmitter }
import ./tally { Tally }

pub fn vector_of(product: [Step], carrier_count: Size) -> Vector {
  var vector = List.filled(carrier_count, 0)
  for term in terms(product) { vector[term.carrier] += term.coefficient }
  vector
}

pub fn as_census(tally: Tally) -> Census {
  receivers = tally.receivers.map(landings => Findings {
    by_order: landings.by_order,
    by_carrier: landings.by_carrier,
    listed: landings.lowest.ranked().map(listed => {
      (vector_of(listed.steps, landings.by_carrier.size), i128(listed.sum.abs()))
    }),
  })

  Census { examined: tally.examined, receivers }
}

pub fn receiver_of(name: Str, bands: [Passband]) -> Receiver {
  Receiver { name, band: bands[0], more_bands: bands[1..] }
}

// Each band has a receiver to itself.
pub fn site_of(carriers: [Int], bands: [(Int, Int)]) -> Site {
  scanning_site_of(carriers, bands.map(band => List.filled(1, band)))
}

// Each receiver has a list of bands.
pub fn scanning_site_of(carriers: [Int], receivers: [List<(Int, Int)>]) -> Site {
  var site = Site {}
  for index, hertz in carriers {
    site.transmitters.push(Transmitter { name: "T{index}", hertz })
  }

  for index, edges in receivers {
    bands = edges.map(((low, high)) => Passband { low, high })
    site.receivers.push(receiver_of("R{index}", bands))
  }

  site
}

pub fn with_tries(take site: Site, tries: [(Int, (Int, Int)?)]) -> Site {
  for index, (hertz, edges) in tries {
    band = edges.map(((a, b)) => Passband { low: min(a, b), high: max(a, b) })
    site.candidates.push(Candidate { name: "C{index}", hertz, band })
  }

  site
}

pub fn edges_text(bands: [Passband]) -> Text {
  bands.map(band => "{band.low} {band.high}").join(" ")
}

pub fn file_of(site: Site) -> Text {
  var file = ""
  for tx in site.transmitters { file.add("tx {tx.name} {tx.hertz}\n") }
  for rx in site.receivers { file.add("rx {rx.name} {edges_text(model.passbands(rx))}\n") }
  for candidate in site.candidates {
    edges = if candidate.band is some(band) { " {band.low} {band.high}" } else { "" }
    file.add("try {candidate.name} {candidate.hertz}{edges}\n")
  }

  file
}

// With so few frequencies, products often coincide, cancel to zero or fall on an edge.
pub type Low = Int where 1 <= it <= 12
pub type Edge = Int where 0 <= it <= 40

pub type FewPairs = List<(Edge, Edge)> where 1 <= it.size <= 3

pub data CrowdedSite { carriers: List<Low>, receivers: List<FewPairs> }
  where carriers.size <= 4, receivers.size <= 3

pub fn CrowdedSite.site(self) -> Site {
  receivers = @receivers.map(pairs => pairs.map(((a, b)) => (Int(min(a, b)), Int(max(a, b)))))
  scanning_site_of(@carriers, receivers)
}

pub data CrowdedTrial { crowded: CrowdedSite, tries: List<(Low, (Edge, Edge)?)> }
  where 1 <= tries.size <= 4

pub fn CrowdedTrial.site(self) -> Site {
  with_tries(
    @crowded.site(),
    @tries.map(((hertz, edges)) => (Int(hertz), edges.map(((a, b)) => (Int(a), Int(b))))),
  )
}
