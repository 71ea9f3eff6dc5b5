// Counts of the products that have landed in each receiver.
import ./product { Step, carrier_of, involves, is_product, max_order, sum_of }
import ./shortlist { Shortlist }

// A count for each order, with order 1 at index 0.
pub type ByOrder = [Int; max_order]

// What has landed in one receiver.
pub type Landings {
  pub readonly by_order: ByOrder,
  pub readonly by_carrier: List<ByOrder>,
  pub readonly lowest: Shortlist,
  pub readonly recorded: ProofOnly<List<List<Step>>> = proof_only([]),
}
  claim every steps in @recorded { is_product(steps, @by_carrier.size) }

  // Each product that was recorded counts once for its order, and once for each of its carriers.
  claim every index in 0..max_order {
    @by_order[index] == @recorded.count(steps => steps.size == index + 1)
  }
  claim every carrier, counts in @by_carrier {
    every index in 0..max_order {
      counts[index]
        == @recorded.count(steps => steps.size == index + 1 and involves(steps, carrier))
    }
  }

  // Only what was recorded is listed, and no more often.
  claim every steps: List<Step> { @lowest.times_listed(steps) <= @recorded.count_of(steps) }

fn Landings.new(carrier_count: Size, list_limit: Int) -> Landings {
  claim result.recorded.size == 0 and result.by_carrier.size == carrier_count

  Landings {
    by_order: [0; max_order],
    by_carrier: List.filled(carrier_count, [0; max_order]),
    lowest: Shortlist.new(list_limit),
  }
}

// Counts a product whose steps add up to `sum`.
pub fn Landings.record(edit self, product: [Step], sum: Int) {
  proved require is_product(product, @by_carrier.size)
  claim @recorded == old @recorded + [product]
  claim every carriers: List<Int> {
    if (old @lowest).has_true_sums(carriers) and sum == sum_of(product, carriers) {
      @lowest.has_true_sums(carriers)
    }
  }

  @recorded = proof_only(@recorded + [product])
  @lowest.offer(product, sum)
  @by_order[product.size - 1] += 1
  for at, step in product {
    invariant every carrier, counts in @by_carrier {
      every index in 0..max_order {
        counts[index]
          == (old @by_carrier)[carrier][index]
            + Int(product.size == index + 1 and involves(product[..at], carrier))
      }
    }

    // A carrier's steps are next to each other, and are all the same.
    if at == 0 or step != product[at - 1] { @by_carrier[carrier_of(step)][product.size - 1] += 1 }
  }
}

pub fn add_counts(edit total: ByOrder, more: ByOrder) {
  claim every index in 0..max_order { total[index] == (old total)[index] + more[index] }

  for index in 0..max_order { total[index] += more[index] }
}

// Says whether the listed sums are right for any carriers that they were right for in `a` and `b`.
spec fn Landings.keeps_true_sums(self, a: Landings, b: Landings) -> Bool {
  every carriers: List<Int> {
    if a.lowest.has_true_sums(carriers) and b.lowest.has_true_sums(carriers) {
      @lowest.has_true_sums(carriers)
    }
  }
}

fn Landings.absorb(edit self, other: Landings) {
  require other.by_carrier.size == @by_carrier.size
  claim @recorded == old @recorded + other.recorded
  claim @keeps_true_sums(old self, other)

  @recorded = proof_only(@recorded + other.recorded)
  if other.by_order == [0; max_order] { return }  // Most shares put nothing in most receivers.
  @lowest.absorb(other.lowest)
  add_counts(edit @by_order, other.by_order)
  for carrier, counts in other.by_carrier { add_counts(edit @by_carrier[carrier], counts) }
}

pub data Tally {
  examined: Int,  // This counts the products in the census's scope, whether or not they landed.
  receivers: List<Landings>,
}

pub spec fn Tally.times_counted(self, receiver: Int, steps: List<Step>) -> Int {
  if @receivers.get(receiver) is some(landings) { landings.recorded.count_of(steps) } else { 0 }
}

pub fn Tally.new(carrier_count: Size, receiver_count: Size, list_limit: Int) -> Tally {
  Tally {
    examined: 0,
    receivers: List.filled(receiver_count, Landings.new(carrier_count, list_limit)),
  }
}

// Adds the counts of other products of the same site.
pub fn Tally.absorb(edit self, other: Tally) {
  require other.receivers.size == @receivers.size
  claim every receiver, landings in @receivers {
    landings.recorded == (old @receivers)[receiver].recorded + other.receivers[receiver].recorded
  }

  claim every receiver, landings in @receivers {
    landings.keeps_true_sums((old @receivers)[receiver], other.receivers[receiver])
  }

  @examined += other.examined
  for receiver, landings in other.receivers { @receivers[receiver].absorb(landings) }
}
