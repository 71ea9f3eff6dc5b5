import ./helpers { vector_of }
import ./model

test "cut at its last level, the tree has a share for each product" {
  carrier_count = each(0..=5)
  vectors = split(carrier_count, 7).map(share => vector_of(share.stem, carrier_count))
  expect vectors.sorted() == model.all_products(carrier_count).sorted()
}

test "cut at any depth, each product is in exactly one share" {
  shares = split(3, each(1..=7))
  for single in split(3, 7) {
    steps = single.stem
    holders = shares.count(share => {
      share.stem.size <= steps.size <= share.top_order and steps[..share.stem.size] == share.stem
    })

    expect holders == 1
  }
}
