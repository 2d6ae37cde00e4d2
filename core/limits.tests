import random

test "the strictest cells are those that the factors' product gives, whatever the order's links" (
  seed: u64,
) {
  var rng = random.new(seed), factors = List<Order>()
  var whole = Order.chain(1), other = Order.chain(1)
  for _ in 0..rng.below(4) {
    size = 1 + rng.below(10)
    links = List.filled_by(rng.below(size * size), _ => {
      (a, b) = (rng.below(size), rng.below(size))
      Link { better: min(a, b), worse: max(a, b) }
    })

    factor = Order.of_links(size, links.sorted()).with_shortcuts()
    whole = whole.times(factor)
    other = other.times(Order.of_links(size, links))
    factors.push(factor)
  }

  ranges = List.filled_by(whole.size, _ => Range { low: rng.below(3), high: rng.below(3) })
  expect strictest_after(other, ranges, factors) == strictest_after(whole, ranges)
  expect strictest_before(other, ranges, factors)
    == strictest_after(whole.reversed(), mirrored(ranges))
}
