// Keeps the lowest-order products of those that it's offered, in whatever order they come.
import ./product { Step, sum_of }

// The product's frequency is `sum` without its sign.
pub data Listed { steps: List<Step>, sum: Int }

// The heap has the last of the ranking on top, since that's the one to drop.
pub type Shortlist { limit: Int, kept: Heap<Listed> }

pub spec fn Shortlist.items(self) -> [Listed] { @kept.items() }

pub spec fn Shortlist.times_listed(self, steps: List<Step>) -> Int {
  @items().count(listed => listed.steps == steps)
}

pub spec fn Shortlist.has_true_sums(self, carriers: [Int]) -> Bool {
  every listed in @items() { listed.sum == sum_of(listed.steps, carriers) }
}

pub fn Shortlist.new(limit: Int) -> Shortlist { Shortlist { limit, kept: Heap() } }

// Ranks by order, and then by frequency. The spelling breaks ties, so that what's kept doesn't
// depend on which task finished first.
fn ranks_before(steps: [Step], sum: Int, other: Listed) -> Bool {
  (steps.size, sum.abs(), steps) < (other.steps.size, other.sum.abs(), other.steps[..])
}

pub fn ranks_after(a: Listed, b: Listed) -> Bool { ranks_before(b.steps, b.sum, a) }

pub fn Shortlist.offer(edit self, steps: [Step], sum: Int) {
  claim every listed in @items() {
    (listed.steps == steps and listed.sum == sum) or (old self).items().has(listed)
  }

  claim every other: List<Step> {
    @times_listed(other) <= (old self).times_listed(other) + Int(other == steps)
  }

  if @kept.size < @limit {
    @kept.push(Listed { steps, sum }, ranks_after)
  } else if @kept.peek() is some(last) and ranks_before(steps, sum, last) {
    @kept.replace_first(Listed { steps, sum }, ranks_after)
  }
}

pub fn Shortlist.absorb(edit self, other: Shortlist) {
  claim every listed in @items() { (old self).items().has(listed) or other.items().has(listed) }
  claim every steps: List<Step> {
    @times_listed(steps) <= (old self).times_listed(steps) + other.times_listed(steps)
  }

  offered = other.kept.unordered()
  for at, listed in offered {
    invariant every steps: List<Step> {
      @times_listed(steps)
        <= (old self).times_listed(steps) + offered[..at].count(each => each.steps == steps)
    }

    @offer(listed.steps, listed.sum)
  }
}

pub fn Shortlist.ranked(self) -> List<Listed> {
  claim is_permutation(result, @items())

  var products = copy @kept.unordered()
  products.sort_with((a, b) => ranks_after(b, a))
  products
}

test "it keeps the lowest orders, then the lowest frequencies, then the first spellings" {
  ranking = [
    Listed { steps: [2], sum: 90 },
    Listed { steps: [2, 5], sum: 10 },
    Listed { steps: [0, 3], sum: -20 },
    Listed { steps: [0, 5], sum: 20 },
    Listed { steps: [0, 0, 3], sum: 1 },
  ]

  limit = each(0..=6)
  var shortlist = Shortlist.new(limit)
  for at in each([0, 1, 2, 3, 4], [4, 3, 2, 1, 0], [3, 0, 4, 2, 1]) {
    shortlist.offer(ranking[at].steps, ranking[at].sum)
  }

  expect shortlist.ranked() == ranking.first_items(limit)
}
