// Counts of the products that have landed in each receiver.
import ./product { Step, carrier_of, max_order }
import ./shortlist { Shortlist }

// A count for each order, with order 1 at index 0.
pub type ByOrder = [Int; max_order]

// What has landed in one receiver.
pub data Landings {
  by_order: ByOrder,
  by_carrier: List<ByOrder>,  // A product counts once for each carrier that takes part in it.
  lowest: Shortlist,
}

fn Landings.new(carrier_count: Size, list_limit: Int) -> Landings {
  Landings {
    by_order: [0; max_order],
    by_carrier: List.filled(carrier_count, [0; max_order]),
    lowest: Shortlist.new(list_limit),
  }
}

// Counts a product whose steps add up to `sum`.
pub fn Landings.record(edit self, product: [Step], sum: Int) {
  require 1 <= product.size <= max_order

  @lowest.offer(product, sum)
  @by_order[product.size - 1] += 1
  for at, step in product {
    // A carrier's steps are next to each other, and are all the same.
    if at == 0 or step != product[at - 1] { @by_carrier[carrier_of(step)][product.size - 1] += 1 }
  }
}

fn add_counts(edit total: ByOrder, more: ByOrder) {
  for index in 0..max_order { total[index] += more[index] }
}

fn Landings.absorb(edit self, other: Landings) {
  require other.by_carrier.size == @by_carrier.size

  @lowest.absorb(other.lowest)
  add_counts(edit @by_order, other.by_order)
  for carrier, counts in other.by_carrier { add_counts(edit @by_carrier[carrier], counts) }
}

pub data Tally {
  examined: Int,  // This counts every product, wherever it fell.
  receivers: List<Landings>,
}

pub fn Tally.new(carrier_count: Size, receiver_count: Size, list_limit: Int) -> Tally {
  Tally {
    examined: 0,
    receivers: List.filled(receiver_count, Landings.new(carrier_count, list_limit)),
  }
}

// Adds the counts of other products of the same site.
pub fn Tally.absorb(edit self, other: Tally) {
  require other.receivers.size == @receivers.size

  @examined += other.examined
  for receiver, landings in other.receivers { @receivers[receiver].absorb(landings) }
}
