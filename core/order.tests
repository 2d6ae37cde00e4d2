import random

fn pairs(order: Order) -> List<(Int, Int)> { order.links.map(link => (link.better, link.worse)) }

expect pairs(Order.chain(1)) == []
expect pairs(Order.chain(3)) == [(0, 1), (1, 2)]

test "a product links each cell to its neighbors along both axes" {
  grid = Order.chain(2).times(Order.chain(3))
  expect grid.size == 6
  expect pairs(grid) == [(0, 3), (1, 4), (2, 5), (0, 1), (1, 2), (3, 4), (4, 5)]
}

expect pairs(Order.chain(3).reversed()) == [(2, 1), (1, 0)]

test "a short chain gets no shortcuts, and a longer one gets jumps of 7, 15 and so on" {
  expect Order.chain(7).with_shortcuts() == Order.chain(7)
  expect pairs(Order.chain(16).with_shortcuts())
    == pairs(Order.chain(16)) + [(0, 7), (7, 14), (0, 15)]
}

test "a small order is reduced to just the links that nothing else implies" (seed: u64) {
  var rng = random.new(seed)
  size = 1 + rng.below(20)
  var is_direct = List.filled(size, List.filled(size, false)), links = List<Link>()
  percent = rng.below(101)
  for better in 0..size {
    for worse in better + 1..size {
      if rng.below(100) < percent { links.push(Link { better, worse }) }
    }
  }

  // Whether a path of two or more links leads from one number to another.
  var is_implied = List.filled(size, List.filled(size, false))
  for link in reverse links {
    is_direct[link.better][link.worse] = true
    for end in 0..size {
      if is_direct[link.worse][end] or is_implied[link.worse][end] {
        is_implied[link.better][end] = true
      }
    }
  }

  expect Order.of_links(size, links).reduced().links
    == links.filter(link => not is_implied[link.better][link.worse])
}
