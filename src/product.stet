// Products, and the one way in which each is spelled.
//
// A product of order k is spelled as k steps, each of which adds or subtracts one carrier, so
// 2A - B is [+A, +A, -B]. Three rules leave a vector and its negation just one spelling between
// them: the steps are sorted, no carrier is both added and subtracted, and the first step adds.
//
// The spellings form a tree, in which a product's parent is the same without its last step.

pub const max_order = 7

pub type Order = Int where 1 <= it <= max_order

// Step 2c adds carrier c, and step 2c + 1 subtracts it.
pub type Step = Size

pub fn carrier_of(step: Step) -> Size { step / 2 }

pub fn first_step_of(carrier: Size) -> Int { 2 * carrier }

pub fn adds(step: Step) -> Bool { step % 2 == 0 }

pub fn opposite(step: Step) -> Int {
  if adds(step) { step + 1 } else { step - 1 }
}

// Says whether `next` may come straight after `last` in a spelling.
pub fn may_follow(last: Step, next: Step) -> Bool {
  next == last or carrier_of(next) > carrier_of(last)
}

// Says whether the steps are the spelling of a product of that many carriers.
pub spec fn is_product(steps: [Int], carrier_count: Int) -> Bool {
  1 <= steps.size <= 7
    and steps[0] % 2 == 0
    and every step in steps { 0 <= step < 2 * carrier_count }
    and every at in 1..steps.size {
      steps[at] == steps[at - 1] or steps[at] / 2 > steps[at - 1] / 2
    }
}

// The same, for a test at run time.
pub fn is_spelling(steps: [Step], carrier_count: Size) -> Bool {
  claim result == is_product(steps, carrier_count)

  if not (1 <= steps.size <= max_order and adds(steps[0])) { return false }
  for at in 1..steps.size {
    if not may_follow(steps[at - 1], steps[at]) { return false }
  }

  steps.all(step => carrier_of(step) < carrier_count)
}

// Says whether `steps` is `stem` or one of its descendants, and has at most that order.
pub spec fn descends(steps: [Step], stem: [Step], top_order: Int, carrier_count: Int) -> Bool {
  is_product(steps, carrier_count) and stem.is_prefix_of(steps) and steps.size <= top_order
}

pub spec fn involves(steps: [Int], carrier: Int) -> Bool {
  any step in steps { step / 2 == carrier }
}

// Says whether the product has that carrier or a later one. Its last step has its last carrier.
pub spec fn reaches(steps: [Int], carrier: Int) -> Bool {
  steps.size > 0 and steps[steps.size - 1] / 2 >= carrier
}

pub spec fn signed_hertz(step: Int, carriers: [Int]) -> Int {
  hertz = carriers.get(step / 2) else 0
  if step % 2 == 0 { hertz } else { -hertz }
}

pub spec fn sum_of(steps: [Int], carriers: [Int]) -> Int {
  steps.sum(step => signed_hertz(step, carriers))
}

// Returns what each step adds to a product's frequency.
pub fn step_hertz(carriers: [Int]) -> List<Int> {
  claim result.size == 2 * carriers.size
  claim every step, hertz in result { hertz == signed_hertz(step, carriers) }

  List.filled_by(2 * carriers.size, step => {
    if adds(step) { carriers[carrier_of(step)] } else { -carriers[carrier_of(step)] }
  })
}

pub data Term { carrier: Size, coefficient: Int }

// Returns the coefficients that aren't zero, in the order of their carriers.
pub fn terms(product: [Step]) -> List<Term> {
  product.chunks_by(step => step).map(run => Term {
    carrier: carrier_of(run[0]),
    coefficient: if adds(run[0]) { run.size } else { -run.size },
  })
}

test may_follow {
  2, 2 => true   // +B +B
  3, 3 => true   // -B -B
  2, 3 => false  // +B -B cancels.
  3, 2 => false
  2, 4 => true
  3, 5 => true
  2, 1 => false  // +B -A isn't sorted.
}

expect step_hertz([10, 30]) == [10, -10, 30, -30]

expect terms([0, 0, 5])
  == [Term { carrier: 0, coefficient: 2 }, Term { carrier: 2, coefficient: -1 }]
