import ./helpers { FewBands }

type Reach = Int where it >= 0

test "a band is found once, at its edges and between them" (bands: FewBands, reach: Reach) {
  index = BandIndex.new(bands, each(reach, Int.max_value()))
  for position, band in bands {
    for hertz in [band.low, band.low + (band.high - band.low) / 2, band.high] {
      expect index.near(hertz).count(found => found == position) == 1
    }
  }
}

test "a frequency that's far from every channel is near none" {
  bands = [
    Passband { low: 150_000_000, high: 150_012_500 },
    Passband { low: 450_000_000, high: 450_025_000 },
  ]

  index = BandIndex.new(bands, Int.max_value())
  expect index.near(each(0, 149_990_000, 150_025_000, 450_040_000, Int.max_value())).is_empty()
}

test "the index stays small when a band is as wide as can be" {
  bands = [Passband { low: 5, high: 5 }, Passband { low: 0, high: Int.max_value() }]
  index = BandIndex.new(bands, Int.max_value())
  expect index.cells.size <= max_entries + 2
  expect index.near(5) == [0, 1] and index.near(Int.max_value()) == [1]
}
