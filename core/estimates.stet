// Guesses how long a sweep and a search would take, so that the quicker one can be chosen. Only
// speed depends on this. Every cost is in steps, where a step is the time that a sweep takes to
// follow one link.
import ./cheapest
import ./limits { Range }
import ./order { Order }
import ./sweep

// A sweep takes about this many steps to find a cell's number in a factor, and the mask there.
const lookup_cost = 4

// Finding a trend by one cut, and searching by it, take at least this many steps for each link.
const least_search_cost = 200

// Each cut that the trend needs after its first takes at least this many more for each cell.
const least_cut_cost = 36

// A search takes about this many steps to follow a link.
const search_step_cost = 16

// Even in a small table, a search gets to look at its cell's neighborhood.
const least_budget = 8

// Whether to sweep from this many cells, and not search at all. A sweep wins if few cells have a
// grade, however far apart they are, or if few are above a worse cell.
pub fn is_sweep_quicker(
  factors: [Order],
  order: Order,
  ranges: [Range],
  start_count: Size,
  grade_count: Size,
) -> Bool {
  later_cuts = max(cheapest.cut_count(grade_count) - 1, 0)
  search_cost = least_search_cost * order.links.size + least_cut_cost * later_cuts * order.size
  i128(start_count / sweep.batch_size) * batch_cost(factors, ranges) <= search_cost
}

// How many links the search from one cell may look at, before a place in a sweep would be quicker.
pub fn search_budget(factors: [Order], ranges: [Range]) -> Int {
  least_budget + batch_cost(factors, ranges) / sweep.batch_size / search_step_cost
}

// A batch clears each factor's masks and goes over its links twice, and then looks up each target.
fn batch_cost(factors: [Order], ranges: [Range]) -> Int {
  factors.sum(factor => factor.size + 2 * factor.links.size)
    + lookup_cost * sweep.targets_in(ranges).size * factors.size
}
