// What one candidate would add to the site's receivers, and to its own.
import ./product { Step, max_order }
import ./shortlist { Listed, ranks_after }
import ./site { Candidate }
import ./tally { ByOrder, Landings, add_counts }

// One product in one receiver. The candidate's own receiver comes after all of the site's.
pub data Hit { receiver: Size, product: Listed }

pub type Harm {
  pub readonly candidate: Candidate,
  pub readonly by_order: ByOrder = [0; max_order],
  // This has only the receivers that get a hit, in the order that they were added.
  pub readonly by_receiver: Map<Size, ByOrder> = Map(),
  pub readonly lowest: List<Hit> = [],
}

pub fn Harm.new(candidate: Candidate) -> Harm { Harm { candidate } }

// Counts all of those products as new hits in the receiver.
pub fn Harm.add(edit self, receiver: Size, landings: Landings) {
  if landings.by_order == [0; max_order] { return }
  add_counts(edit @by_order, landings.by_order)
  add_counts(edit @by_receiver.get_or_insert(receiver, [0; max_order]), landings.by_order)
  @lowest += landings.lowest.ranked().map(product => Hit { receiver, product })
}

// The sort is stable, so one product's hits stay in the order that their receivers were added.
pub fn Harm.keep_lowest(edit self, limit: Int) {
  @lowest.sort_with((a, b) => ranks_after(b.product, a.product))
  @lowest = copy @lowest.first_items(limit)
}
