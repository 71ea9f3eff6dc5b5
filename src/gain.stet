// Says what a candidate's new hits are, and proves that they're what a census would gain. None of
// this is built.
import ./exact {
  a_reordered_site_hears_the_same, carriers_of, is_exact, is_in_any_band, is_in_band, is_reordered,
}
import ./harm { Harm }
import ./product { Step, involves, is_product, reaches, sum_of }
import ./site { Candidate, Receiver, Site, Transmitter }
import ./tally { Tally }

// In an existing receiver, it's a product that the candidate takes part in. In its own, which comes
// last, it's any product.
pub spec fn is_new_hit(site: Site, candidate: Candidate, receiver: Int, steps: [Step]) -> Bool {
  sum = sum_of(steps, carriers_of(site) + [candidate.hertz])
  is_product(steps, site.transmitters.size + 1)
    and if site.receivers.get(receiver) is some(rx) {
      involves(steps, site.transmitters.size) and is_in_any_band(rx, sum)
    } else {
      receiver == site.receivers.size and candidate.band is some(band) and is_in_band(band, sum)
    }
}

// Says whether the harm has each of its candidate's new hits exactly once, and nothing else.
pub spec fn is_exact_harm(site: Site, harm: Harm) -> Bool {
  every receiver: Size, steps: List<Step> {
    harm.times_counted(receiver, steps) == Int(is_new_hit(site, harm.candidate, receiver, steps))
  }
}

// Says whether `built` is the site with the candidate's transmitter and any receiver put last.
pub spec fn is_built(site: Site, candidate: Candidate, built: Site) -> Bool {
  name = candidate.name
  built.transmitters == site.transmitters + [Transmitter { name, hertz: candidate.hertz }]
    and if candidate.band is some(band) {
      built.receivers == site.receivers + [Receiver { name, bands: [band] }]
    } else {
      built.receivers == site.receivers
    }
}

// With one more carrier, a product either has that carrier, or was a product before at the same
// sum.
pub proof fn adding_a_carrier_keeps_the_other_products(steps: [Int], carriers: [Int], added: Int) {
  claim is_product(steps, carriers.size)
    == (is_product(steps, carriers.size + 1) and not involves(steps, carriers.size))
  claim if is_product(steps, carriers.size + 1) {
    involves(steps, carriers.size) == reaches(steps, carriers.size)
  }

  claim if is_product(steps, carriers.size) {
    sum_of(steps, carriers + [added]) == sum_of(steps, carriers)
  }
}

pub proof fn new_hits_are_what_the_census_gains(
  site: Site,
  built: Site,
  harm: Harm,
  before: Tally,
  after: Tally,
  receiver: Size,
  steps: List<Step>,
) {
  require is_exact_harm(site, harm), is_built(site, harm.candidate, built)
  require is_exact(site, before), is_exact(built, after)
  claim after.times_counted(receiver, steps)
    == before.times_counted(receiver, steps) + harm.times_counted(receiver, steps)

  adding_a_carrier_keeps_the_other_products(steps, carriers_of(site), harm.candidate.hertz)
  prove carriers_of(built) == carriers_of(site) + [harm.candidate.hertz]
}

// The two may come from runs with other candidates, other numbers of tasks and other splits.
pub proof fn a_candidate_always_has_the_same_counts(
  site: Site,
  other_site: Site,
  a: Harm,
  b: Harm,
) {
  require site.transmitters == other_site.transmitters, site.receivers == other_site.receivers
  require is_exact_harm(site, a), is_exact_harm(other_site, b), a.candidate == b.candidate
  claim is_permutation(a.recorded, b.recorded)
  claim a.by_order == b.by_order
}

pub proof fn the_order_of_passbands_changes_no_hit(
  site: Site,
  other: Site,
  candidate: Candidate,
  receiver: Size,
  steps: List<Step>,
) {
  require is_reordered(site, other)
  claim is_new_hit(site, candidate, receiver, steps)
    == is_new_hit(other, candidate, receiver, steps)

  // An existing receiver hears the same frequencies, and the candidate's own is untouched.
  a_reordered_site_hears_the_same(
    site,
    other,
    receiver,
    sum_of(steps, carriers_of(site) + [candidate.hertz]),
  )
}
