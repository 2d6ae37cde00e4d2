// Lists the pairs of cells whose ranges contradict each other. There are two ways to find them,
// sweep.stet and search.stet, which differ only in speed. estimates.stet says which to take.
import ./cheapest { Goal }
import ./estimates
import ./limits { Range, Violation, is_clash }
import ./order { Order }
import ./product { is_product }
import ./search
import ./sweep

// Returns each pair once, in order. A graded cell's range is just its grade, and a blank's has all
// of the grades.
pub fn list(factors: [Order], order: Order, ranges: [Range], grade_count: Size) -> List<Violation> {
  proved require is_product(factors, order) and ranges.size == order.size and grade_count > 0
  claim are_all_clashes(order, ranges, result)

  starts = better_cells(order, ranges)
  in_order(
    if estimates.is_sweep_quicker(factors, order, ranges, starts.size, grade_count) {
      sweep.find_from(factors, proof_only(order), ranges, starts)
    } else {
      search.find_all(factors, order, ranges, trend_of(order, ranges, grade_count))
    }
  )
}

// The cells that are the better one of some pair.
fn better_cells(order: Order, ranges: [Range]) -> List<Size> {
  proved require ranges.size == order.size
  claim every cell in result { cell < order.size }
  claim every pair: Violation {
    if is_clash(order, ranges, pair.better, pair.worse) { result.has(pair.better) }
  }

  lowest_highs = limits.lowest_highs(order, ranges)
  cells = List.filled_by(order.size, cell => Size(cell))
  better = cells.filter(cell => ranges[cell].low > lowest_highs[cell])
  prove every pair: Violation {
    if is_clash(order, ranges, pair.better, pair.worse) { better.has(pair.better) }
  } by {
    prove cells[pair.better] == pair.better
  }

  better
}

// The consistent grades that are the fewest steps from the graded cells' own. Any consistent grades
// would do for a search, but these leave it few cells to start from.
fn trend_of(order: Order, ranges: [Range], grade_count: Size) -> List<Int> {
  proved require ranges.size == order.size and grade_count > 0
  claim order.is_rising(result)

  goals = ranges.map(range => {
    step_cost: i128 = if range.low == range.high { 1 } else { 0 }
    Goal { grade: range.low, up: step_cost, down: step_cost }
  })

  unlimited = List.filled(order.size, Range { low: 0, high: grade_count - 1 })
  cheapest.grades_for(order, goals, unlimited, grade_count)
}

fn in_order(take pairs: List<Violation>) -> List<Violation> {
  claim every pair: Violation { result.has(pair) == (old pairs).has(pair) }
  claim every at in 1..result.size { result[at - 1] < result[at] }

  pairs.sort()
  pairs.dedup()
  pairs
}

// Whether the pairs are just those that clash, once each and in order.
pub spec fn are_all_clashes(order: Order, ranges: [Range], pairs: [Violation]) -> Bool {
  (every pair in pairs { is_clash(order, ranges, pair.better, pair.worse) })
    and (every pair: Violation {
      if is_clash(order, ranges, pair.better, pair.worse) { pairs.has(pair) }
    })
    and every at in 1..pairs.size { pairs[at - 1] < pairs[at] }
}
