import ./helpers { Edge }

fn bands_of(edges: [(Int, Int)]) -> List<Passband> {
  edges.map(((a, b)) => Passband { low: min(a, b), high: max(a, b) })
}

test "bands that overlap, nest, repeat or share an edge are joined" {
  top = Int.max_value()
  expect merged(bands_of([(20, 40), (10, 30)])) == bands_of([(10, 40)])
  expect merged(bands_of([(10, 90), (20, 30), (50, 60)])) == bands_of([(10, 90)])
  expect merged(bands_of([(7, 7), (7, 7)])) == bands_of([(7, 7)])
  expect merged(bands_of([(0, 5), (9, top), (5, 9), (top, top)])) == bands_of([(0, top)])
}

test "a gap of one hertz is kept" {
  expect merged(bands_of([(6, 9), (1, 4)])) == bands_of([(1, 4), (6, 9)])
}

test "a frequency in any of the bands is in one stretch, and any other is in none" (
  edges: List<(Edge, Edge)>,
) {
  bands = bands_of(edges.map(((a, b)) => (Int(a), Int(b))))
  stretches = merged(bands)
  for hertz in 0..=41 {
    expect stretches.count(stretch => stretch.low <= hertz <= stretch.high)
      == Int(bands.any(band => band.low <= hertz <= band.high))
  }
}
