// Why halving the ranges never loses the cheapest answer: any consistent grading can be moved into
// the new ranges without costing more.
part of cheapest

// Moves each grade to the nearest one in its range.
spec fn clamped(ranges: [Range], grades: [Int]) -> [Int] {
  opaque

  require grades.size == ranges.size
  claim result.size == ranges.size
  claim every cell, range in ranges {
    result[cell] == max(range.low, min(range.high, grades[cell]))
  }

  range_list(0, ranges.size)
    .map(cell => max(ranges[cell].low, min(ranges[cell].high, grades[cell])))
}

spec fn differences(before: [Int], after: [Int]) -> [Int] {
  opaque

  require before.size == after.size
  claim result.size == before.size
  claim every cell in 0..before.size { result[cell] == after[cell] - before[cell] }

  range_list(0, before.size).map(cell => after[cell] - before[cell])
}

// Whether the narrow ranges lie in the wide ones, and keep something as good as all that they
// lose.
spec fn is_safe_narrowing(order: Order, goals: [Goal], wide: [Range], narrow: [Range]) -> Bool {
  wide.size == order.size
    and narrow.size == order.size
    and (every cell, range in narrow {
      wide[cell].low <= range.low and range.high <= wide[cell].high
    })
    and every rival: Numbers {
      if order.is_rising(rival.items) {
        is_preferred(goals, clamped(narrow, rival.items), clamped(wide, rival.items))
      }
    }
}

spec fn is_power_of_two(number: Int) -> Bool {
  number == 1 or (number > 1 and number % 2 == 0 and is_power_of_two(number / 2))
}

spec fn are_in_blocks(order: Order, ranges: [Range], starts: [Int], width: Int) -> Bool {
  ranges.size == order.size
    and starts.size == order.size
    and (every cell, range in ranges {
      starts[cell] <= range.low and range.high < starts[cell] + width
    })
    and every link in order.links {
      starts[link.better] == starts[link.worse] or starts[link.better] + width <= starts[link.worse]
    }
}

// Whether cells that face different thresholds are unable to contradict each other.
spec fn are_independent(order: Order, ranges: [Range], thresholds: [Int]) -> Bool {
  ranges.size == order.size and thresholds.size == order.size and every link in order.links {
    thresholds[link.better] == thresholds[link.worse]
      or ranges[link.better].high <= ranges[link.worse].low
  }
}

// Whether a grade stays as it is, or goes just far enough to cross the threshold.
spec fn stays_or_crosses(threshold: Int, before: Int, after: Int) -> Bool {
  after == before
    or (before < threshold and after == threshold)
    or (before >= threshold and after == threshold - 1)
}

// A cost is convex, so on the way to the threshold no step does worse than the one across it.
proof fn moves_save_their_gains(
  goals: [Goal],
  thresholds: [Int],
  gains: [i128],
  before: [Int],
  after: [Int],
) {
  require thresholds.size == goals.size,
    gains.size == goals.size,
    before.size == goals.size,
    after.size == goals.size
  require every cell, goal in goals {
    stays_or_crosses(thresholds[cell], before[cell], after[cell])
      and gains[cell] == if thresholds[cell] <= goal.grade { goal.down } else { -goal.up }
  }

  claim total_cost(goals, after) + weighted(gains, differences(before, after))
    <= total_cost(goals, before)

  steps = differences(before, after)
  prove every cell in 0..goals.size {
    cell_cost(goals, after, cell) + term(gains, steps, cell) <= cell_cost(goals, before, cell)
  }
}
