import ./helpers { CrowdedSite, as_census, scanning_site_of, site_of }
import ./model { Census }
import ./site { CarrierHertz, Passband, Site, max_carrier_hertz }
import ./split { split }

fn survey_of(site: Site, list_limit: Int = 0) -> Survey {
  Survey.new(Scope.whole(site), list_limit)
}

fn count_in_turn(site: Site, depth: Order = 1, list_limit: Int = 0) -> Census {
  survey = survey_of(site, list_limit)
  var total = survey.empty_tally()
  for share in split(site.transmitters.size, depth) { total.absorb(survey.count_share(share)) }
  as_census(total)
}

test "a crowded site's counts are the model's, however the work is split" (
  crowded: CrowdedSite,
  depth: Order,
  list_limit: u8,
) {
  site = crowded.site()
  expect count_in_turn(site, depth, list_limit) == model.census(site, list_limit)
}

type FewCarriers = List<CarrierHertz> where it.size <= 3
type FewBands = List<Passband> where it.size <= 4

test "the counts are the model's at any frequencies" (carriers: FewCarriers, bands: FewBands) {
  site = site_of(carriers, bands.map(band => (band.low, band.high)))
  expect count_in_turn(site, list_limit: 9) == model.census(site, 9)
}

// Returns how many products of each order land in the band.
fn by_order(carriers: [Int], low: Int, high: Int) -> [Int; 7] {
  count_in_turn(site_of(carriers, [(low, high)])).receivers[0].by_order
}

test "both edges are in the band, and a hertz beyond them isn't" {
  carriers = [150_000_000, 151_000_000]  // 2A - B is at 149 MHz.
  expect by_order(carriers, 149_000_000, 149_000_010) == [0, 0, 1, 0, 0, 0, 0]
  expect by_order(carriers, 148_999_990, 149_000_000) == [0, 0, 1, 0, 0, 0, 0]
  expect by_order(carriers, 149_000_001, 149_000_010) == [0; 7]
  expect by_order(carriers, 148_999_990, 148_999_999) == [0; 7]
}

test "A - B and B - A are one product, whichever is higher" {
  expect by_order(each([150, 151], [151, 150]), 1, 1) == [0, 1, 0, 0, 0, 0, 0]
}

test "a product at zero frequency isn't counted, even in a band that starts there" {
  expect by_order([100, 100, 200], 0, 99) == [0; 7]
}

test "the highest frequencies are exact" {
  top = max_carrier_hertz
  expect by_order([top, top - 1], 7 * top, 7 * top) == [0, 0, 0, 0, 0, 0, 1]
  expect by_order([top, top - 1], 1, 2) == [0, 1, 0, 1, 0, 0, 0]
}

// The same, for one receiver with all of those bands.
fn by_order_in_all(carriers: [Int], bands: List<(Int, Int)>) -> [Int; 7] {
  count_in_turn(scanning_site_of(carriers, [bands])).receivers[0].by_order
}

test "a receiver hears each of its passbands, and not the gaps between them" {
  expect by_order_in_all([100], [(600, 700), (100, 199), (201, 300)]) == [1, 0, 1, 0, 0, 1, 1]
}

test "a product in several passbands of one receiver counts once" {
  bands: List<(Int, Int)> = [(200, 300), (300, 400), (200, 300), (250, 350)]
  expect by_order_in_all([100], bands) == [0, 1, 1, 1, 0, 0, 0]
}

type SomeBands = List<Passband> where 1 <= it.size <= 4

test "receivers with several passbands get the model's counts at any frequencies" (
  carriers: FewCarriers,
  first: SomeBands,
  second: SomeBands,
) {
  receivers = [first, second].map(bands => bands.map(band => (band.low, band.high)))
  site = scanning_site_of(carriers, receivers)
  expect count_in_turn(site, list_limit: 9) == model.census(site, 9)
}

test "the gap between a receiver's passbands isn't compared with either" {
  site = scanning_site_of([151_000_000], [[(150_000_000, 150_012_500), (450_000_000, 450_025_000)]])
  expect survey_of(site).index.near(each(151_000_000, 302_000_000)).is_empty()
}

test "a band with no upper limit doesn't have each product compared with every channel" {
  channels = [(150_000_000, 150_012_500), (450_000_000, 450_025_000)]
  site = site_of([151_000_000, 460_000_000], channels + [(9_000_000_000, Int.max_value())])
  expect survey_of(site).index.near(each(151_000_000, 309_000_000, 7 * 460_000_000)).is_empty()
}

test "a product is only compared with bands that are close to it, whatever other bands there are" (
  carriers: FewCarriers,
  bands: FewBands,
) {
  site = site_of(carriers, bands.map(band => (band.low, band.high)))
  index = survey_of(site).index
  products = model.all_products(carriers.size).map(vector => Int(model.hertz_of(vector, site)))
  for hertz in products {
    for position in index.near(hertz) {
      // That's within the band's own width, or a ten-thousandth of the highest product's frequency.
      band = bands[position]
      distance = max(band.low - hertz, hertz - band.high)
      expect distance <= max(band.high - band.low, (try products.max()) / 10_000)
    }
  }
}
