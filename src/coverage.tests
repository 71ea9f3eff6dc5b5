import ./helpers { CrowdedBand, band }

test "bands that overlap, nest, repeat or share an edge are joined" {
  top = Int.max_value()
  expect merged([band(20, 40), band(10, 30)]) == [band(10, 40)]
  expect merged([band(10, 90), band(20, 30), band(50, 60)]) == [band(10, 90)]
  expect merged([band(7, 7), band(7, 7)]) == [band(7, 7)]
  expect merged([band(0, 5), band(9, top), band(5, 9), band(top, top)]) == [band(0, top)]
}

test "a gap of one hertz is kept" {
  expect merged([band(6, 9), band(1, 4)]) == [band(1, 4), band(6, 9)]
}

test "a frequency in any of the bands is in one stretch, and any other is in none" (
  drawn: List<CrowdedBand>,
) {
  bands = drawn.map(edges => edges.band())
  stretches = merged(bands)
  for hertz in 0..=41 {
    expect stretches.count(stretch => stretch.low <= hertz <= stretch.high)
      == Int(bands.any(band => band.low <= hertz <= band.high))
  }
}
