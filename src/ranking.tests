import ./model
import ./product { Order }
import ./site { Candidate }
import ./tally { Tally }

// Ranks candidates whose hits have those orders, and returns their ranks and their positions.
fn ranks_of(hit_orders: [List<Int>]) -> List<(Int, Int)> {
  var harms = List<Harm>()
  for position, orders in hit_orders {
    var tally = Tally.new(1, 1, 0), harm = Harm.new(Candidate { name: "C", hertz: position + 1 })
    for order in orders { tally.receivers[0].record(List.filled(order, 0), order) }
    harm.add(0, tally.receivers[0])
    harms.push(harm)
  }

  rank(harms).map(ranked => (ranked.rank, ranked.harm.candidate.hertz - 1))
}

test "the lowest order that differs decides, and the total doesn't" {
  expect ranks_of([[1], [2, 2, 2], [2, 7, 7, 7, 7], [2, 7]]) == [(1, 3), (2, 2), (3, 1), (4, 0)]
}

test "equals share a rank in the file's order, and the next rank is skipped" {
  expect ranks_of([[3], [], [3], [], [3], [2]]) == [(1, 1), (1, 3), (3, 0), (3, 2), (3, 4), (6, 5)]
}

type FewHits = List<Order> where it.size <= 3

test "any candidates get the model's ranks" (hit_orders: List<FewHits>) {
  counts = hit_orders.map(orders => {
    var by_order = [0; 7]
    for order in orders { by_order[order - 1] += 1 }
    by_order
  })

  expect ranks_of(hit_orders.map(orders => orders.map(order => Int(order)))) == model.ranks(counts)
}
