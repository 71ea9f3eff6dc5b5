// Which of a site's products a census counts.
import ./product { Step, is_product, reaches }
import ./site { Candidate, Site }

// The products that have `from_carrier`, or a carrier that comes after it in the site.
pub data Scope { site: Frozen<Site>, from_carrier: Size }

pub spec fn Scope.has(self, steps: [Step]) -> Bool {
  is_product(steps, @site.transmitters.size) and reaches(steps, @from_carrier)
}

pub spec fn Scope.is_whole(self) -> Bool { @from_carrier == 0 }

// Every product of the site.
pub fn Scope.whole(take site: Site) -> Scope { Scope { site: Frozen.of(site), from_carrier: 0 } }

// The products that the candidate would take part in, as the site's last transmitter.
pub fn Scope.of_candidate(site: Site, candidate: Candidate) -> Scope {
  Scope { site: Frozen.of(site.with_candidate(candidate)), from_carrier: site.transmitters.size }
}
