// A table's order is the product of its axes' orders, which are its factors. Some jobs take far
// less time or memory if they're done a factor at a time.

part proofs/product

import ./order { Order }

// How many numbers the product has.
pub fn size(factors: [Order]) -> Size {
  claim result == size_of_all(factors)

  var count: Size = 1
  for factor in factors { count *= factor.size }
  count
}

// The same factors, upside down.
pub fn reversed(factors: [Order]) -> List<Order> {
  claim result.size == factors.size and size_of_all(result) == size_of_all(factors)
  claim every a in 0..size_of_all(factors) {
    every b in 0..size_of_all(factors) { all_lead(result, a, b) == all_lead(factors, b, a) }
  }

  reversals = factors.map(factor => factor.reversed())
  proof reversals_lead(factors, reversals)
  reversals
}

// The claims are written in terms of these definitions.

pub spec fn size_of_all(factors: [Order]) -> Int {
  claim result >= 0

  last = factors.last() else return 1
  size_of_all(factors[..factors.size - 1]) * last.size
}

// Whether one number comes before another, or is the same, in every factor.
pub spec fn all_lead(factors: [Order], a: Int, b: Int) -> Bool {
  last = factors.last() else return true
  last.size > 0
    and last.leads(a % last.size, b % last.size)
    and all_lead(factors[..factors.size - 1], a / last.size, b / last.size)
}

pub spec fn is_product(factors: [Order], order: Order) -> Bool {
  order.size == size_of_all(factors)
    and (every factor in factors { factor.size > 0 })
    and every a in 0..order.size {
      every b in 0..order.size { order.leads(a, b) == all_lead(factors, a, b) }
    }
}
