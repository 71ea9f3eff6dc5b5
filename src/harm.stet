// What one candidate would add to the site's receivers, and to its own.
import ./product { Step, max_order }
import ./shortlist { Listed, ranks_after }
import ./site { Candidate }
import ./tally { ByOrder, Landings, add_counts }

// One product in one receiver. The candidate's own receiver comes after all of the site's.
pub data Hit { receiver: Size, product: Listed }

// A hit, as proofs keep it.
pub spec data Recorded { receiver: Size, steps: List<Step> }

pub type Harm {
  pub readonly candidate: Candidate,
  pub readonly by_order: ByOrder = [0; max_order],
  // This has only the receivers that get a hit, in the order that they were added.
  pub readonly by_receiver: Map<Size, ByOrder> = Map(),
  pub readonly lowest: List<Hit> = [],
  pub readonly recorded: ProofOnly<List<Recorded>> = proof_only([]),
}
  claim every hit in @recorded { 1 <= hit.steps.size <= max_order }

  // Each hit that was recorded counts once for its order, and once in its receiver's row.
  claim every index in 0..max_order {
    @by_order[index] == @recorded.count(hit => hit.steps.size == index + 1)
  }
  claim every receiver: Size {
    every index in 0..max_order {
      (if @by_receiver.get(receiver) is some(counts) { counts[index] } else { 0 })
        == @recorded.count(hit => hit.receiver == receiver and hit.steps.size == index + 1)
    }
  }

pub spec fn Harm.times_counted(self, receiver: Size, steps: List<Step>) -> Int {
  @recorded.count_of(Recorded { receiver, steps })
}

pub fn Harm.new(candidate: Candidate) -> Harm {
  claim result.candidate == candidate and result.recorded.size == 0

  Harm { candidate }
}

// Counts all of those products as new hits in the receiver.
pub fn Harm.add(edit self, receiver: Size, landings: Landings) {
  claim @candidate == old @candidate
  claim every other: Size, steps: List<Step> {
    @times_counted(other, steps)
      == (old self).times_counted(other, steps)
        + if other == receiver { landings.recorded.count_of(steps) } else { 0 }
  }

  @recorded = proof_only(@recorded + landings.recorded.map(steps => Recorded { receiver, steps }))
  if landings.by_order == [0; max_order] { return }
  add_counts(edit @by_order, landings.by_order)
  add_counts(edit @by_receiver.get_or_insert(receiver, [0; max_order]), landings.by_order)
  @lowest += landings.lowest.ranked().map(product => Hit { receiver, product })
}

// The sort is stable, so one product's hits stay in the order that their receivers were added.
pub fn Harm.keep_lowest(edit self, limit: Int) {
  claim @candidate == old @candidate and @recorded == old @recorded

  @lowest.sort_with((a, b) => ranks_after(b.product, a.product))
  @lowest = copy @lowest.first_items(limit)
}
