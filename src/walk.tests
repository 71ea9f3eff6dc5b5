import ./helpers { CrowdedSite, FewBands, as_census, band, site_of }
import ./model { Census }
import ./site { CarrierHertz, Passband, Site, max_carrier_hertz }
import ./split { split }

fn survey_of(site: Site, list_limit: Int = 0) -> Survey {
  Survey.new(Scope.whole(site), list_limit)
}

fn count_in_turn(site: Site, depth: Order = 1, list_limit: Int = 0) -> Census {
  survey = survey_of(site, list_limit)
  var total = survey.empty_tally()
  for share in split(site.transmitters.size, depth) { total.absorb(survey.count_share(share)) }
  as_census(total)
}

test "a crowded site's counts are the model's, however the work is split" (
  crowded: CrowdedSite,
  depth: Order,
  list_limit: u8,
) {
  site = crowded.site()
  expect count_in_turn(site, depth, list_limit) == model.census(site, list_limit)
}

type FewCarriers = List<CarrierHertz> where it.size <= 3

fn a_receiver_each(bands: [Passband]) -> List<List<Passband>> { bands.map(band => [band]) }

test "the counts are the model's at any frequencies, with one passband to a receiver or several" (
  carriers: FewCarriers,
  first: FewBands,
  second: FewBands,
) {
  scanners: List<List<Passband>> = [first, second]
  for receivers in [a_receiver_each(first), scanners.filter(bands => bands.size > 0)] {
    site = site_of(carriers, receivers)
    expect count_in_turn(site, list_limit: 9) == model.census(site, 9)
  }
}

// Returns how many products of each order land in a receiver with those passbands.
fn by_order(carriers: [Int], bands: List<Passband>) -> [Int; 7] {
  count_in_turn(site_of(carriers, [bands])).receivers[0].by_order
}

test "both edges are in the band, and a hertz beyond them isn't" {
  carriers = [150_000_000, 151_000_000]  // 2A - B is at 149 MHz.
  expect by_order(carriers, [band(149_000_000, 149_000_010)]) == [0, 0, 1, 0, 0, 0, 0]
  expect by_order(carriers, [band(148_999_990, 149_000_000)]) == [0, 0, 1, 0, 0, 0, 0]
  expect by_order(carriers, [band(149_000_001, 149_000_010)]) == [0; 7]
  expect by_order(carriers, [band(148_999_990, 148_999_999)]) == [0; 7]
}

test "A - B and B - A are one product, whichever is higher" {
  expect by_order(each([150, 151], [151, 150]), [band(1, 1)]) == [0, 1, 0, 0, 0, 0, 0]
}

test "a product at zero frequency isn't counted, even in a band that starts there" {
  expect by_order([100, 100, 200], [band(0, 99)]) == [0; 7]
}

test "the highest frequencies are exact" {
  top = max_carrier_hertz
  expect by_order([top, top - 1], [band(7 * top, 7 * top)]) == [0, 0, 0, 0, 0, 0, 1]
  expect by_order([top, top - 1], [band(1, 2)]) == [0, 1, 0, 1, 0, 0, 0]
}

test "a receiver hears each of its passbands, and not the gaps between them" {
  expect by_order([100], [band(600, 700), band(100, 199), band(201, 300)]) == [1, 0, 1, 0, 0, 1, 1]
}

test "a product in several passbands of one receiver counts once" {
  bands: List<Passband> = [band(200, 300), band(300, 400), band(200, 300), band(250, 350)]
  expect by_order([100], bands) == [0, 1, 1, 1, 0, 0, 0]
}

const channels: List<Passband> = [band(150_000_000, 150_012_500), band(450_000_000, 450_025_000)]

test "the gap between a receiver's passbands isn't compared with either" {
  site = site_of([151_000_000], [channels])
  expect survey_of(site).index.near(each(151_000_000, 302_000_000)).is_empty()
}

test "a band with no upper limit doesn't have each product compared with every channel" {
  bands = channels + [band(9_000_000_000, Int.max_value())]
  site = site_of([151_000_000, 460_000_000], a_receiver_each(bands))
  expect survey_of(site).index.near(each(151_000_000, 309_000_000, 7 * 460_000_000)).is_empty()
}

test "a product is only compared with bands that are close to it, whatever other bands there are" (
  carriers: FewCarriers,
  bands: FewBands,
) {
  site = site_of(carriers, a_receiver_each(bands))
  index = survey_of(site).index
  products = model.all_products(carriers.size).map(vector => Int(model.hertz_of(vector, site)))
  for hertz in products {
    for position in index.near(hertz) {
      // That's within the band's own width, or a ten-thousandth of the highest product's frequency.
      band = bands[position]
      distance = max(band.low - hertz, hertz - band.high)
      expect distance <= max(band.high - band.low, (try products.max()) / 10_000)
    }
  }
}
