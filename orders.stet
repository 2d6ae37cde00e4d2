// Makes a table's orders from its axes. Each axis keeps the same order twice, with different links:
//
// - `reduced` lacks the pairs that follow from the others. A table repeats each link for every
//   level of the other axes, so this is the one to compute with.
// - `as_given` has every pair that the caller gave. Those decide which of several equally strict
//   cells the caller is told of, so this is the one to name a cell by.
//
// The rest of the table's code computes with `@order` or `factors`, and gets the cells to name from
// `clash_to_name` and `setters_to_name`.
part of monotone

// The order of all the cells.
fn order_of(axes: [Axis]) -> Order {
  claim is_order_of(axes, result)

  var order = Order.chain(1)
  for axis in axes { order = order.times(axis.reduced.with_shortcuts()) }

  order
}

// The same order, an axis at a time.
fn Table.factors(self) -> List<Order> {
  claim is_product(result, @order)

  factors = @axes.map(axis => axis.reduced)
  proof axes_are_factors(@axes, factors)
  factors
}

// The two cells that a failure names, if any ranges clash.
fn Table.clash_to_name(self, ranges: [Range]) -> Violation? {
  proved require ranges.size == @cells.size
  claim result is not some(pair) or is_clash(@order, ranges, pair.better, pair.worse)
  claim (result is none) == has_no_clash(@order, ranges)

  // Breaking ties can take far longer than finding that there's nothing to name.
  if limits.first_clash(@order, ranges) is none { return none }
  limits.first_clash(@order, ranges, @tie_breakers())
}

// For each cell, the one that a breach names as setting its strictest floor, and the one for its
// strictest ceiling. The ranges are the cells' own bounds.
fn Table.setters_to_name(self, ranges: [Range]) -> (List<Size>, List<Size>) {
  proved require ranges.size == @cells.size
  claim limits.are_strictest_before(@order, ranges, result.0)
  claim limits.are_strictest_after(@order, ranges, result.1)

  tie_breakers = @tie_breakers()
  (
    limits.strictest_before(@order, ranges, tie_breakers),
    limits.strictest_after(@order, ranges, tie_breakers),
  )
}

fn Table.tie_breakers(self) -> List<Order> {
  claim is_product(result, @order)

  factors = @axes.map(axis => axis.as_given.with_shortcuts())
  proof axes_are_factors(@axes, factors)
  factors
}
