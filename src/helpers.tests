// Builds sites for tests, and puts the program's answers in the model's terms.
import ./model { Census, Findings, Vector }
import ./product { Step, terms }
import ./site { Candidate, Passband, Receiver, Site, Transmitter }
import ./tally { Tally }

pub fn vector_of(product: [Step], carrier_count: Size) -> Vector {
  var vector = List.filled(carrier_count, 0)
  for term in terms(product) { vector[term.carrier] += term.coefficient }
  vector
}

pub fn as_census(tally: Tally) -> Census {
  receivers = tally.receivers.map(landings => Findings {
    by_order: landings.by_order,
    by_carrier: landings.by_carrier,
    listed: landings.lowest.ranked().map(listed => {
      (vector_of(listed.steps, landings.by_carrier.size), i128(listed.sum.abs()))
    }),
  })

  Census { examined: tally.examined, receivers }
}

pub fn band(low: Int, high: Int) -> Passband { Passband { low, high } }

// Each receiver is a list of passbands, and each candidate a frequency and its passband, if any.
// They're named T0, R0, C0 and so on.
pub fn site_of(
  carriers: [Int],
  receivers: [List<Passband>],
  candidates: [(Int, Passband?)] = [],
) -> Site {
  var site = Site {}
  for index, hertz in carriers {
    site.transmitters.push(Transmitter { name: "T{index}", hertz })
  }

  for index, bands in receivers { site.receivers.push(Receiver { name: "R{index}", bands }) }
  for index, (hertz, band) in candidates {
    site.candidates.push(Candidate { name: "C{index}", hertz, band })
  }

  site
}

pub fn edges_text(bands: [Passband]) -> Text {
  bands.map(band => "{band.low} {band.high}").join(" ")
}

pub fn file_of(site: Site) -> Text {
  var file = ""
  for tx in site.transmitters { file.add("tx {tx.name} {tx.hertz}\n") }
  for rx in site.receivers { file.add("rx {rx.name} {edges_text(rx.bands)}\n") }
  for candidate in site.candidates {
    edges = if candidate.band is some(band) { " {band.low} {band.high}" } else { "" }
    file.add("try {candidate.name} {candidate.hertz}{edges}\n")
  }

  file
}

pub type FewTasks = Int where 1 <= it <= 9
pub type Shallow = Int where 1 <= it <= 4  // It's the depth of a split.
pub type FewBands = List<Passband> where it.size <= 5

// With so few frequencies, products often coincide, cancel to zero or fall on an edge.
pub type Low = Int where 1 <= it <= 12
pub type Edge = Int where 0 <= it <= 40

// Two edges are drawn in either order, and the band is what's between them.
pub data CrowdedBand { one: Edge, other: Edge }

pub fn CrowdedBand.band(self) -> Passband { band(min(@one, @other), max(@one, @other)) }

pub type CrowdedReceiver = List<CrowdedBand> where 1 <= it.size <= 3

pub data CrowdedSite { carriers: List<Low>, receivers: List<CrowdedReceiver> }
  where carriers.size <= 4, receivers.size <= 3

pub fn CrowdedSite.site(self, candidates: [(Int, Passband?)] = []) -> Site {
  site_of(@carriers, @receivers.map(bands => bands.map(drawn => drawn.band())), candidates)
}

pub data CrowdedTrial { crowded: CrowdedSite, tries: List<(Low, CrowdedBand?)> }
  where 1 <= tries.size <= 4

pub fn CrowdedTrial.site(self) -> Site {
  @crowded.site(@tries.map(((hertz, drawn)) => (Int(hertz), drawn?.band())))
}

// Whether a raised band reaches down, and up, to 1 Hz short of a product that it doesn't hold.
// Otherwise that edge is on a product that it does.
pub data Slack { below: Bool, above: Bool }

// A file's high edges must be at least 1,000 Hz. The lowest here is that of a band which ends at 0
// Hz, and so is raised to `scale - 1`. Any scale above 1,000 would do.
const scale = 2000

fn raised_band(band: Passband, slack: Slack) -> Passband {
  low = scale * band.low - if slack.below and band.low > 0 { scale - 1 } else { 0 }
  high = scale * band.high + if slack.above or band.high == 0 { scale - 1 } else { 0 }
  Passband { low, high }
}

// Returns a site in which the same products land, and whose passbands are high enough for a file.
pub fn raised(take site: Site, slack: Slack) -> Site {
  for edit transmitter in site.transmitters { transmitter.hertz *= scale }
  for edit receiver in site.receivers {
    receiver.bands = receiver.bands.map(band => raised_band(band, slack))
  }

  for edit candidate in site.candidates {
    candidate.hertz *= scale
    candidate.band = candidate.band.map(band => raised_band(band, slack))
  }

  site
}
