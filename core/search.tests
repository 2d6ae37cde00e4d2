import random
import ./order { Link }

// A small table's `violations` never needs a trend, so this is what tries the search on odd shapes.
// The sweep that it's compared with is itself compared with the model.
test "a search by any trend finds what a sweep of every cell does" (seed: u64) {
  var rng = random.new(seed), factors = List<Order>(), order = Order.chain(1)
  for _ in 0..1 + rng.below(3) {
    factor = random_order(edit rng, 1 + rng.below(7))
    order = order.times(factor)
    factors.push(factor)
  }

  (top, blank_percent) = (rng.below(6), [0, 50, 90][rng.below(3)])
  ranges = List.filled_by(order.size, _ => {
    grade = rng.below(top + 1)
    if rng.below(100) < blank_percent {
      Range { low: 0, high: top }
    } else {
      Range { low: grade, high: grade }
    }
  })

  // Links only lead to higher numbers, so this rises along them.
  steepness = rng.below(top + 2)
  trend = List.filled_by(order.size, cell => cell * steepness / order.size)
  cells = List.filled_by(order.size, cell => Size(cell))
  var found = find_all(factors, order, ranges, trend).sorted()
  found.dedup()
  expect found == sweep.find_from(factors, proof_only(order), ranges, cells).sorted()
}

// Its links are in no particular order, which may only cost time.
fn random_order(edit rng: random.Rng, size: Size) -> Order {
  Order.of_links(size, List.filled_by(rng.below(3 * size), _ => {
    (one, other) = (rng.below(size), rng.below(size))
    Link { better: min(one, other), worse: max(one, other) }
  }))
}
