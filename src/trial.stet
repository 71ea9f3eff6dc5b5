// Tries each candidate alone on the site, and finds its new hits.
//
// A census of the site with each candidate would count the site's own products again every time.
// So each candidate's census has only the products that it takes part in. The others are new hits
// only in a repeater's receiver, and one more census finds those for all of the repeaters.
import ./census { Plan, take_census, take_census_from }
import ./harm { Harm }
import ./site { Candidate, Passband, Receiver, Site }
import ./tally { Landings }

// What the site's own transmitters put in each repeater's band.
type Background = Map<Passband, Landings>

// Returns each candidate's harm, in the file's order, with up to `list_limit` of its lowest hits.
pub fn try_candidates(site: Site, list_limit: Int, plan: Plan) -> List<Harm> {
  background = find_background(site, list_limit, plan)
  var harms = List<Harm>()
  for candidate in site.candidates {
    harms.push(try_candidate(site, candidate, background, list_limit, plan))
  }

  harms
}

fn find_background(site: Site, list_limit: Int, plan: Plan) -> Background {
  var background = Background()
  bands = Set.of(site.candidates.filter_map(candidate => candidate.band)).keys()
  if bands.is_empty() { return background }

  receivers = bands.map(band => Receiver { name: "", band })
  tally = take_census(Site { transmitters: site.transmitters, receivers }, list_limit, plan)
  for at, band in bands { background[band] = tally.receivers[at] }
  background
}

fn try_candidate(
  site: Site,
  candidate: Candidate,
  background: Background,
  list_limit: Int,
  plan: Plan,
) -> Harm {
  tally = take_census_from(site.with_candidate(candidate), site.transmitters.size, list_limit, plan)
  var harm = Harm.new(candidate)
  for receiver, landings in tally.receivers { harm.add(receiver, landings) }
  if candidate.band is some(band) { harm.add(site.receivers.size, background[band]) }
  harm.keep_lowest(list_limit)
  harm
}
