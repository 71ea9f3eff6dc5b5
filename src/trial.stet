// Tries each candidate alone on the site, and finds its new hits.
//
// A census of the site with each candidate would count the site's own products again every time.
// So each candidate's census has only the products that it takes part in. The others are new hits
// only in a repeater's receiver, and one more census finds those for all of the repeaters.
import ./census { Plan, take_census }
import ./exact { carriers_of, is_in_band }
import ./gain { adding_a_carrier_keeps_the_other_products, is_built, is_exact_harm, is_new_hit }
import ./harm { Harm }
import ./product { Step, is_product, sum_of }
import ./scope { Scope }
import ./site { Candidate, Passband, Receiver, Site }
import ./tally { Landings }

// What the site's own transmitters put in each repeater's band.
type Background = Map<Passband, Landings>

spec fn is_exact_background(site: Site, background: Background) -> Bool {
  every band, landings in background {
    every steps: List<Step> {
      landings.recorded.count_of(steps) == Int(
        is_product(steps, site.transmitters.size)
          and is_in_band(band, sum_of(steps, carriers_of(site)))
      )
    }
  }
}

// Returns each candidate's harm, in the file's order, with up to `list_limit` of its lowest hits.
pub fn try_candidates(site: Site, list_limit: Int, plan: Plan) -> List<Harm> {
  // Whatever the plan and the other candidates are, and in whatever order the tasks run.
  claim if succeeds { result.map(harm => harm.candidate) == site.candidates }
  claim if succeeds {
    every harm in result { is_exact_harm(site, harm) }
  }

  background = find_background(site, list_limit, plan)
  var harms = List<Harm>()
  for candidate in site.candidates {
    harms.push(try_candidate(site, candidate, background, list_limit, plan))
  }

  harms
}

fn find_background(site: Site, list_limit: Int, plan: Plan) -> Background {
  claim if succeeds { is_exact_background(site, result) }

  var background = Background()
  bands = Set.of(site.candidates.filter_map(candidate => candidate.band)).keys()
  if bands.is_empty() { return background }

  // A census counts by receiver, so each band gets one. Several repeaters may share it, and it's
  // never printed, so it has no name.
  receivers = bands.map(band => Receiver { name: "", bands: [band] })
  scope = Scope.whole(Site { transmitters: site.transmitters, receivers })
  tally = take_census(scope, list_limit, plan)
  for at, band in bands { background[band] = tally.receivers[at] }
  background
}

fn try_candidate(
  site: Site,
  candidate: Candidate,
  background: Background,
  list_limit: Int,
  plan: Plan,
) -> Harm {
  proved require is_exact_background(site, background)
  claim if succeeds {
    result.candidate == candidate and is_exact_harm(site, result)
  }

  scope = Scope.of_candidate(site, candidate)

  // So it's the site whose census gain.stet compares with.
  prove is_built(site, candidate, scope.site)
  prove carriers_of(scope.site) == carriers_of(site) + [candidate.hertz]
  tally = take_census(scope, list_limit, plan)
  var harm = Harm.new(candidate)
  for receiver, landings in tally.receivers {
    invariant every other: Size, steps: List<Step> {
      harm.times_counted(other, steps)
        == if other < receiver { tally.times_counted(other, steps) } else { 0 }
    }

    harm.add(receiver, landings)
  }

  if candidate.band is some(band) { harm.add(site.receivers.size, background[band]) }
  harm.keep_lowest(list_limit)
  prove every receiver: Size, steps: List<Step> {
    harm.times_counted(receiver, steps) == Int(is_new_hit(site, candidate, receiver, steps))
  } by {
    adding_a_carrier_keeps_the_other_products(steps, carriers_of(site), candidate.hertz)
  }

  harm
}
