// Splits the products into shares, which tasks can count separately.
import ./product { Order, Step, adds, max_order, may_follow }

// The products that start with `stem`, including the stem itself, up to `top_order`.
pub data Share { stem: List<Step>, top_order: Order } where 1 <= stem.size <= top_order

// Cuts the tree of products at `depth`. A product of that order shares with all that descend from
// it, and one of a lower order has a share to itself.
pub fn split(carrier_count: Size, depth: Order) -> List<Share> {
  var shares = List<Share>()
  for step in 0..2 * carrier_count {
    if adds(step) { add_shares(edit shares, [step], carrier_count, depth) }
  }

  shares
}

fn add_shares(edit shares: List<Share>, stem: List<Step>, carrier_count: Size, depth: Order) {
  require 1 <= stem.size <= depth

  if stem.size == depth { return shares.push(Share { stem, top_order: max_order }) }
  shares.push(Share { stem, top_order: stem.size })
  last = stem[stem.size - 1]
  for step in last..2 * carrier_count {
    if may_follow(last, step) {
      add_shares(edit shares, copy stem + [step], carrier_count, depth)
    }
  }
}
