// Enumerates the products of one share that are in the scope, and counts those that land in a
// receiver.
import ./band_index { BandIndex }
import ./coverage { Stretch, catch_count, covers, other_positions_catch_nothing, stretches_of }
import ./exact { carriers_of, counts_just, fits, hears, lands }
import ./product {
  Order, Step, carrier_of, descends, first_step_of, is_product, is_spelling, max_order, may_follow,
  opposite, signed_hertz, step_hertz, sum_of,
}
import ./scope { Scope }
import ./split { Share }
import ./tally { Tally }

// What every share's walk needs to know of the site.
pub type Survey {
  pub readonly scope: Scope,
  carriers: List<Int>,
  step_hertz: List<Int>,
  stretches: List<Stretch>,
  index: BandIndex,
  list_limit: Int,
}
  claim @carriers == carriers_of(@scope.site)
  claim covers(@stretches, @scope.site.receivers)
  claim @index.bands == @stretches.map(stretch => stretch.band)
  claim @step_hertz.size == 2 * @carriers.size
  claim every step, hertz in @step_hertz { hertz == signed_hertz(step, @carriers) }

pub fn Survey.new(scope: Scope, list_limit: Int) -> Survey {
  claim result.scope == scope

  site = scope.site
  carriers: List<Int> = site.transmitters.map(transmitter => transmitter.hertz)
  highest_product = max_order * (carriers.max() else 0)
  stretches = stretches_of(site.receivers)
  index = BandIndex.new(stretches.map(stretch => stretch.band), highest_product)
  Survey { scope, step_hertz: step_hertz(carriers), carriers, stretches, index, list_limit }
}

pub fn Survey.empty_tally(self) -> Tally {
  claim fits(@scope.site, result)
  claim every landings in result.receivers { landings.recorded.size == 0 }

  Tally.new(@carriers.size, @scope.site.receivers.size, @list_limit)
}

// Says whether `after` differs from `before` by one count of each chosen product of the scope, in
// each receiver that it lands in.
spec fn Survey.has_counted(
  self,
  before: Tally,
  after: Tally,
  is_chosen: fn(List<Step>) -> Bool,
) -> Bool {
  fits(@scope.site, after) and every receiver: Size, steps: List<Step> {
    after.times_counted(receiver, steps)
      == before.times_counted(receiver, steps)
        + Int(is_chosen(steps) and @scope.has(steps) and lands(@scope.site, steps, receiver))
  }
}

spec fn is_child(steps: [Step], parent: [Step], carrier_count: Int) -> Bool {
  steps.size == parent.size + 1 and descends(steps, parent, steps.size, carrier_count)
}

pub fn Survey.count_share(self, share: Share) -> Tally {
  require is_spelling(share.stem, @carriers.size)

  // A receiver counts each product that's in the scope and the share once if it lands there, and
  // nothing else.
  claim counts_just(@scope.site, result, steps => {
    @scope.has(steps) and descends(steps, share.stem, share.top_order, @carriers.size)
  })

  // Whatever the passbands are, nothing is counted twice, and nothing is counted at zero.
  claim every receiver: Size, steps: List<Step> {
    result.times_counted(receiver, steps) <= if sum_of(steps, @carriers) == 0 { 0 } else { 1 }
  }

  var tally = @empty_tally(), product = copy share.stem
  @walk(edit product, share.stem.sum(step => @step_hertz[step]), share.top_order, edit tally)
  tally
}

// Walks `product`, whose steps add up to `sum`, and its descendants up to `top_order`, and counts
// those that are in the scope. This and walk_leaves are inline, since a call can cost more than the
// few leaves that are in a candidate's scope.
inline fn Survey.walk(
  self,
  edit product: List<Step>,
  sum: Int,
  top_order: Order,
  edit tally: Tally,
) {
  proved require is_product(product, @carriers.size), product.size <= top_order
  proved require sum == sum_of(product, @carriers), fits(@scope.site, tally)
  claim product == old product
  claim @has_counted(old tally, tally, steps => descends(steps, product, top_order, @carriers.size))

  if carrier_of(product[product.size - 1]) >= @scope.from_carrier {
    tally.examined += 1
    @record(product, sum, edit tally)
  }

  if product.size == top_order { return }
  if product.size + 1 == top_order { return @walk_leaves(edit product, sum, edit tally) }
  @walk_branches(edit product, sum, top_order, edit tally)
}

// The same for just the descendants. One may be in the scope though `product` isn't.
fn Survey.walk_branches(
  self,
  edit product: List<Step>,
  sum: Int,
  top_order: Order,
  edit tally: Tally,
) {
  proved require is_product(product, @carriers.size), product.size < top_order
  proved require sum == sum_of(product, @carriers), fits(@scope.site, tally)
  claim product == old product
  claim @has_counted(
    old tally,
    tally,
    steps => descends(steps, product, top_order, @carriers.size) and steps != product,
  )

  last = product[product.size - 1]
  for step in last..@step_hertz.size {
    invariant product == old product
    invariant @has_counted(
      old tally,
      tally,
      steps => descends(steps, product, top_order, @carriers.size)
        and steps != product
        and steps[product.size] < step,
    )

    if not may_follow(last, step) { continue }
    product.push(step)
    @walk(edit product, sum + @step_hertz[step], top_order, edit tally)
    product.pop()
  }
}

// Counts the children of `product` that are in the scope. Most products are counted here, and few
// of them are near any band, so only those few are spelled out.
inline fn Survey.walk_leaves(self, edit product: List<Step>, sum: Int, edit tally: Tally) {
  proved require is_product(product, @carriers.size), product.size < 7
  proved require sum == sum_of(product, @carriers), fits(@scope.site, tally)
  claim product == old product
  claim @has_counted(old tally, tally, steps => is_child(steps, product, @carriers.size))

  last = product[product.size - 1]
  canceling = opposite(last)  // From `last` on, it's the only step that may not follow.

  // A child's last step has its last carrier, so any step before this one leaves it out of scope.
  first_in_scope = first_step_of(@scope.from_carrier)
  var examined = 0
  for step in max(last, first_in_scope)..@step_hertz.size {
    invariant product == old product
    invariant @has_counted(
      old tally,
      tally,
      steps => is_child(steps, product, @carriers.size) and steps[product.size] < step,
    )

    if step == canceling { continue }
    examined += 1
    leaf_sum = sum + @step_hertz[step]
    if @near(leaf_sum).is_empty() { continue }
    product.push(step)
    @record(product, leaf_sum, edit tally)
    product.pop()
  }

  tally.examined += examined
}

// Returns the positions of the stretches that may hold that sum's frequency.
inline fn Survey.near(self, sum: Int) -> [Size] {
  claim every receiver: Size {
    catch_count(@stretches, result, receiver, sum) == Int(hears(@scope.site, receiver, sum))
  }

  near = @index.near(sum.abs())
  prove every receiver: Size {
    catch_count(@stretches, near, receiver, sum)
      == @stretches.count(stretch => stretch.catches(receiver, sum))
  } by {
    other_positions_catch_nothing(@stretches, near, receiver, sum)
  }

  near
}

inline fn Survey.record(self, product: [Step], sum: Int, edit tally: Tally) {
  proved require @scope.has(product)
  proved require sum == sum_of(product, @carriers), fits(@scope.site, tally)
  claim @has_counted(old tally, tally, steps => steps == product)

  hertz = sum.abs()
  if hertz == 0 { return }
  near = @near(sum)
  for at, position in near {
    invariant fits(@scope.site, tally)
    invariant every other: Size, steps: List<Step> {
      tally.times_counted(other, steps)
        == (old tally).times_counted(other, steps)
          + if steps == product { catch_count(@stretches, near[..at], other, sum) } else { 0 }
    }

    Stretch { receiver, band } = @stretches[position]
    if band.low <= hertz <= band.high { tally.receivers[receiver].record(product, sum) }
  }
}
