// Splits the products into shares, which tasks can count separately.
import ./product { Order, Step, adds, descends, is_product, max_order, may_follow }

// The products that start with `stem`, including the stem itself, up to `top_order`.
pub data Share { stem: List<Step>, top_order: Order } where 1 <= stem.size <= top_order

// Returns how many of the shares have this product.
pub spec fn holders(shares: [Share], steps: [Step], carrier_count: Int) -> Int {
  shares.count(share => descends(steps, share.stem, share.top_order, carrier_count))
}

// Cuts the tree of products at `depth`. A product of that order shares with all that descend from
// it, and one of a lower order has a share to itself.
pub fn split(carrier_count: Size, depth: Order) -> List<Share> {
  claim every share in result { is_product(share.stem, carrier_count) }

  // Each product is in exactly one share.
  claim every steps: List<Step> {
    holders(result, steps, carrier_count) == Int(is_product(steps, carrier_count))
  }

  var shares = List<Share>()
  for step in 0..2 * carrier_count {
    invariant every steps: List<Step> {
      holders(shares, steps, carrier_count)
        == Int(is_product(steps, carrier_count) and steps[0] < step)
    }

    if adds(step) { add_shares(edit shares, [step], carrier_count, depth) }
  }

  shares
}

fn add_shares(edit shares: List<Share>, stem: List<Step>, carrier_count: Size, depth: Order) {
  require 1 <= stem.size <= depth
  proved require is_product(stem, carrier_count)
  proved require every share in shares { is_product(share.stem, carrier_count) }
  claim every share in shares { is_product(share.stem, carrier_count) }
  claim every steps: List<Step> {
    holders(shares, steps, carrier_count)
      == holders(old shares, steps, carrier_count) + Int(descends(steps, stem, 7, carrier_count))
  }

  if stem.size == depth { return shares.push(Share { stem, top_order: max_order }) }
  shares.push(Share { stem, top_order: stem.size })
  last = stem[stem.size - 1]
  for step in last..2 * carrier_count {
    invariant every steps: List<Step> {
      holders(shares, steps, carrier_count)
        == holders(old shares, steps, carrier_count) + Int(
          descends(steps, stem, 7, carrier_count)
            and (steps.size == stem.size or steps[stem.size] < step)
        )
    }

    if may_follow(last, step) {
      add_shares(edit shares, copy stem + [step], carrier_count, depth)
    }
  }
}
