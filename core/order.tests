fn pairs(order: Order) -> List<(Int, Int)> { order.links.map(link => (link.better, link.worse)) }

expect pairs(Order.chain(1)) == []
expect pairs(Order.chain(3)) == [(0, 1), (1, 2)]

test "a product links each cell to its neighbors along both axes" {
  grid = Order.chain(2).times(Order.chain(3))
  expect grid.size == 6
  expect pairs(grid) == [(0, 3), (1, 4), (2, 5), (0, 1), (1, 2), (3, 4), (4, 5)]
}

expect pairs(Order.chain(3).reversed()) == [(2, 1), (1, 0)]

test "a short chain gets no shortcuts, and a longer one gets jumps of 7, 15 and so on" {
  expect Order.chain(7).with_shortcuts() == Order.chain(7)
  expect pairs(Order.chain(16).with_shortcuts())
    == pairs(Order.chain(16)) + [(0, 7), (7, 14), (0, 15)]
}
