// Enumerates the products in one share, and counts those that land in a receiver.
import ./band_index { BandIndex }
import ./coverage { Stretch, catch_count, covers, other_positions_catch_nothing, stretches_of }
import ./exact { carriers_of, fits, hears, newly_lands }
import ./product {
  Order, Step, carrier_of, descends, has_new_carrier, is_product, is_spelling, max_order,
  may_follow, opposite, signed_hertz, step_hertz, sum_of,
}
import ./site { Site }
import ./split { Share }
import ./tally { Tally }

// What every share's walk needs to know of the site.
pub type Survey {
  pub readonly site: Frozen<Site>,
  // Only products with a carrier from this one on are counted, so 0 counts them all.
  pub readonly first_new: Size,
  carriers: List<Int>,
  step_hertz: List<Int>,
  stretches: List<Stretch>,
  index: BandIndex,
  list_limit: Int,
}
  claim @carriers == carriers_of(@site)
  claim covers(@stretches, @site.receivers)
  claim @index.bands == @stretches.map(stretch => stretch.band)
  claim @step_hertz.size == 2 * @carriers.size
  claim every step, hertz in @step_hertz { hertz == signed_hertz(step, @carriers) }

pub fn Survey.new(site: Site, list_limit: Int, first_new: Size = 0) -> Survey {
  claim result.site.value == site and result.first_new == first_new

  carriers: List<Int> = site.transmitters.map(transmitter => transmitter.hertz)
  highest_product = max_order * (carriers.max() else 0)
  stretches = stretches_of(site.receivers)
  index = BandIndex.new(stretches.map(stretch => stretch.band), highest_product)
  Survey {
    site: Frozen.of(site),
    first_new,
    step_hertz: step_hertz(carriers),
    carriers,
    stretches,
    index,
    list_limit,
  }
}

pub fn Survey.empty_tally(self) -> Tally {
  claim fits(@site, result)
  claim every landings in result.receivers { landings.recorded.size == 0 }

  Tally.new(@carriers.size, @site.receivers.size, @list_limit)
}

// Says whether `after` differs from `before` by one count of each chosen product that's new, in
// each receiver that it lands in.
spec fn Survey.has_counted(
  self,
  before: Tally,
  after: Tally,
  is_chosen: fn(List<Step>) -> Bool,
) -> Bool {
  fits(@site, after) and every receiver: Size, steps: List<Step> {
    after.times_counted(receiver, steps)
      == before.times_counted(receiver, steps)
        + Int(is_chosen(steps) and newly_lands(@site, @first_new, steps, receiver))
  }
}

spec fn is_child(steps: [Step], parent: [Step], carrier_count: Int) -> Bool {
  steps.size == parent.size + 1 and descends(steps, parent, steps.size, carrier_count)
}

pub fn Survey.count_share(self, share: Share) -> Tally {
  require is_spelling(share.stem, @carriers.size)
  claim fits(@site, result)

  // A receiver counts each of the share's new products that lands in it once, and nothing else.
  claim every receiver: Size, steps: List<Step> {
    result.times_counted(receiver, steps) == Int(
      descends(steps, share.stem, share.top_order, @carriers.size)
        and newly_lands(@site, @first_new, steps, receiver)
    )
  }

  // Whatever the passbands are, nothing is counted twice, and nothing is counted at zero.
  claim every receiver: Size, steps: List<Step> {
    result.times_counted(receiver, steps) <= if sum_of(steps, @carriers) == 0 { 0 } else { 1 }
  }

  var tally = @empty_tally(), product = copy share.stem
  @walk(edit product, share.stem.sum(step => @step_hertz[step]), share.top_order, edit tally)
  tally
}

// Counts `product`, whose steps add up to `sum`, and its descendants up to `top_order`. This
// and walk_leaves are inline, since a call can cost more than the few leaves that have a new
// carrier.
inline fn Survey.walk(
  self,
  edit product: List<Step>,
  sum: Int,
  top_order: Order,
  edit tally: Tally,
) {
  proved require is_product(product, @carriers.size), product.size <= top_order
  proved require sum == sum_of(product, @carriers), fits(@site, tally)
  claim product == old product
  claim @has_counted(old tally, tally, steps => descends(steps, product, top_order, @carriers.size))

  if carrier_of(product[product.size - 1]) >= @first_new {
    tally.examined += 1
    @record(product, sum, edit tally)
  }

  if product.size == top_order { return }
  if product.size + 1 == top_order { return @walk_leaves(edit product, sum, edit tally) }
  @walk_branches(edit product, sum, top_order, edit tally)
}

// Counts the descendants of `product`, and not the product itself.
fn Survey.walk_branches(
  self,
  edit product: List<Step>,
  sum: Int,
  top_order: Order,
  edit tally: Tally,
) {
  proved require is_product(product, @carriers.size), product.size < top_order
  proved require sum == sum_of(product, @carriers), fits(@site, tally)
  claim product == old product
  claim @has_counted(
    old tally,
    tally,
    steps => descends(steps, product, top_order, @carriers.size) and steps != product,
  )

  last = product[product.size - 1]
  for step in last..@step_hertz.size {
    invariant product == old product
    invariant @has_counted(
      old tally,
      tally,
      steps => descends(steps, product, top_order, @carriers.size)
        and steps != product
        and steps[product.size] < step,
    )

    if not may_follow(last, step) { continue }
    product.push(step)
    @walk(edit product, sum + @step_hertz[step], top_order, edit tally)
    product.pop()
  }
}

// Counts the children of `product`. Most products are counted here, and few of them are near any
// band, so only those few are spelled out.
inline fn Survey.walk_leaves(self, edit product: List<Step>, sum: Int, edit tally: Tally) {
  proved require is_product(product, @carriers.size), product.size < 7
  proved require sum == sum_of(product, @carriers), fits(@site, tally)
  claim product == old product
  claim @has_counted(old tally, tally, steps => is_child(steps, product, @carriers.size))

  last = product[product.size - 1]
  canceling = opposite(last)  // From `last` on, it's the only step that may not follow.
  var examined = 0
  for step in max(last, 2 * @first_new)..@step_hertz.size {
    invariant product == old product
    invariant @has_counted(
      old tally,
      tally,
      steps => is_child(steps, product, @carriers.size) and steps[product.size] < step,
    )

    if step == canceling { continue }
    examined += 1
    leaf_sum = sum + @step_hertz[step]
    if @near(leaf_sum).is_empty() { continue }
    product.push(step)
    @record(product, leaf_sum, edit tally)
    product.pop()
  }

  tally.examined += examined
}

// Returns the positions of the stretches that may hold that sum's frequency.
inline fn Survey.near(self, sum: Int) -> [Size] {
  claim every receiver: Size {
    catch_count(@stretches, result, receiver, sum) == Int(hears(@site, receiver, sum))
  }

  near = @index.near(sum.abs())
  prove every receiver: Size {
    catch_count(@stretches, near, receiver, sum)
      == @stretches.count(stretch => stretch.catches(receiver, sum))
  } by {
    other_positions_catch_nothing(@stretches, near, receiver, sum)
  }

  near
}

inline fn Survey.record(self, product: [Step], sum: Int, edit tally: Tally) {
  proved require is_product(product, @carriers.size), has_new_carrier(product, @first_new)
  proved require sum == sum_of(product, @carriers), fits(@site, tally)
  claim @has_counted(old tally, tally, steps => steps == product)

  hertz = sum.abs()
  if hertz == 0 { return }
  near = @near(sum)
  for at, position in near {
    invariant fits(@site, tally)
    invariant every other: Size, steps: List<Step> {
      tally.times_counted(other, steps)
        == (old tally).times_counted(other, steps)
          + if steps == product { catch_count(@stretches, near[..at], other, sum) } else { 0 }
    }

    Stretch { receiver, band } = @stretches[position]
    if band.low <= hertz <= band.high { tally.receivers[receiver].record(product, sum) }
  }
}
