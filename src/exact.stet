// Says what a site's tally has to hold, for other modules' claims. None of this is built.
import ./product { Step, is_product, sum_of }
import ./site { Passband, Receiver, Site }
import ./tally { Tally }

pub spec fn carriers_of(site: Site) -> [Int] {
  site.transmitters.map(transmitter => transmitter.hertz)
}

// Says whether that sum's frequency is in the passband, and isn't zero.
pub spec fn is_in_band(band: Passband, sum: Int) -> Bool {
  hertz = max(sum, -sum)
  band.low <= hertz <= band.high and hertz != 0
}

pub spec fn is_in_any_band(receiver: Receiver, sum: Int) -> Bool {
  any band in receiver.bands { is_in_band(band, sum) }
}

pub spec fn hears(site: Site, receiver: Int, sum: Int) -> Bool {
  site.receivers.get(receiver) is some(rx) and is_in_any_band(rx, sum)
}

pub spec fn lands(site: Site, steps: [Step], receiver: Int) -> Bool {
  hears(site, receiver, sum_of(steps, carriers_of(site)))
}

// Says whether the tally has the right shape for the site, and lists products at their true sums.
pub spec fn fits(site: Site, tally: Tally) -> Bool {
  tally.receivers.size == site.receivers.size and every landings in tally.receivers {
    landings.by_carrier.size == site.transmitters.size
      and landings.lowest.has_true_sums(carriers_of(site))
  }
}

// The rule of SPEC.md, which a report relies on. Each receiver has every product that lands in it
// exactly once, and nothing else.
pub spec fn is_exact(site: Site, tally: Tally) -> Bool {
  fits(site, tally) and every receiver: Size, steps: List<Step> {
    tally.times_counted(receiver, steps)
      == Int(is_product(steps, site.transmitters.size) and lands(site, steps, receiver))
  }
}

// Says whether the tally is right for a part of the work, such as one share. Each receiver has
// every chosen product that lands in it exactly once, and nothing else.
pub spec fn counts_just(site: Site, tally: Tally, is_chosen: fn(List<Step>) -> Bool) -> Bool {
  fits(site, tally) and every receiver: Size, steps: List<Step> {
    tally.times_counted(receiver, steps) == Int(is_chosen(steps) and lands(site, steps, receiver))
  }
}

// Each passband is wholly above the product or wholly below it.
pub proof fn a_product_in_a_gap_is_never_counted(
  site: Site,
  tally: Tally,
  receiver: Size,
  steps: List<Step>,
) {
  require is_exact(site, tally), receiver < site.receivers.size

  spec sum = sum_of(steps, carriers_of(site))

  require every band in site.receivers[receiver].bands {
    max(sum, -sum) < band.low or band.high < max(sum, -sum)
  }

  claim tally.times_counted(receiver, steps) == 0
}

// Says whether the sites differ only in the order of their receivers' passbands, or in names.
pub spec fn is_reordered(site: Site, other: Site) -> Bool {
  carriers_of(site) == carriers_of(other)
    and site.receivers.size == other.receivers.size
    and every at, rx in site.receivers { is_permutation(rx.bands, other.receivers[at].bands) }
}

pub proof fn a_reordered_site_hears_the_same(site: Site, other: Site, receiver: Int, sum: Int) {
  require is_reordered(site, other)
  claim hears(site, receiver, sum) == hears(other, receiver, sum)
}

pub proof fn the_order_of_passbands_changes_no_count(
  site: Site,
  other: Site,
  a: Tally,
  b: Tally,
  receiver: Size,
  steps: List<Step>,
) {
  require is_reordered(site, other), is_exact(site, a), is_exact(other, b)
  claim a.times_counted(receiver, steps) == b.times_counted(receiver, steps)

  a_reordered_site_hears_the_same(site, other, receiver, sum_of(steps, carriers_of(site)))
}
