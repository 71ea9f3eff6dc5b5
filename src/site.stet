// A radio site: its transmitters, its receivers and the candidates that might be added.

// The most that a carrier can be if seven of them are to add up exactly in 64 bits.
pub const max_carrier_hertz = Int.max_value() / 7

pub type CarrierHertz = Int where 1 <= it <= max_carrier_hertz

// Both edges belong to the band.
pub data Passband { low: Int, high: Int } where 0 <= low <= high

pub data Transmitter { name: Text, hertz: CarrierHertz }

// The bands are as they were written, so they may be in any order, and may overlap.
pub data Receiver { name: Text, bands: List<Passband> } where bands.size >= 1

// A transmitter that might be added. If it has a band it's a repeater, with a receiver of its own.
pub data Candidate { name: Text, hertz: CarrierHertz, band: Passband? = none }

pub data Site {
  transmitters: List<Transmitter> = [],
  receivers: List<Receiver> = [],
  candidates: List<Candidate> = [],
}

// Returns the site as it would be if that candidate were built, and no other.
pub fn Site.with_candidate(self, candidate: Candidate) -> Site {
  var site = Site { transmitters: @transmitters, receivers: @receivers }
  site.transmitters.push(Transmitter { name: candidate.name, hertz: candidate.hertz })
  if candidate.band is some(band) {
    site.receivers.push(Receiver { name: candidate.name, bands: [band] })
  }

  site
}
