// Enumerates the products in one share, and counts those that land in a receiver.
import ./band_index { BandIndex }
import ./product { Order, Step, may_follow, step_hertz }
import ./site { Site }
import ./split { Share }
import ./tally { Tally }

// What every share's walk needs to know of the site.
pub type Survey { carrier_count: Size, step_hertz: List<Int>, index: BandIndex, list_limit: Int }

pub fn Survey.new(site: Site, list_limit: Int) -> Survey {
  Survey {
    carrier_count: site.transmitters.size,
    step_hertz: step_hertz(site.transmitters.map(transmitter => transmitter.hertz)),
    index: BandIndex.new(site.receivers.map(receiver => receiver.band)),
    list_limit,
  }
}

pub fn Survey.empty_tally(self) -> Tally {
  Tally.new(@carrier_count, @index.bands.size, @list_limit)
}

pub fn Survey.count_share(self, share: Share) -> Tally {
  var tally = @empty_tally(), product = copy share.stem
  @walk(edit product, share.stem.sum(step => @step_hertz[step]), share.top_order, edit tally)
  tally
}

// Counts `product`, whose steps add up to `sum`, and its descendants up to `top_order`.
fn Survey.walk(self, edit product: List<Step>, sum: Int, top_order: Order, edit tally: Tally) {
  tally.examined += 1
  @record(product, sum, edit tally)
  if product.size == top_order { return }
  if product.size + 1 == top_order { return @walk_leaves(edit product, sum, edit tally) }

  last = product[product.size - 1]
  for step in last..@step_hertz.size {
    if not may_follow(last, step) { continue }
    product.push(step)
    @walk(edit product, sum + @step_hertz[step], top_order, edit tally)
    product.pop()
  }
}

// Counts the children of `product`. Most products are counted here, and few of them are near any
// band, so only those few are spelled out.
fn Survey.walk_leaves(self, edit product: List<Step>, sum: Int, edit tally: Tally) {
  last = product[product.size - 1]
  var examined = 0
  for step in last..@step_hertz.size {
    if not may_follow(last, step) { continue }
    examined += 1
    leaf_sum = sum + @step_hertz[step]
    if @index.near(leaf_sum.abs()).is_empty() { continue }
    product.push(step)
    @record(product, leaf_sum, edit tally)
    product.pop()
  }

  tally.examined += examined
}

inline fn Survey.record(self, product: [Step], sum: Int, edit tally: Tally) {
  hertz = sum.abs()
  if hertz == 0 { return }
  for receiver in @index.near(hertz) {
    band = @index.bands[receiver]
    if band.low <= hertz <= band.high { tally.receivers[receiver].record(product, sum) }
  }
}
