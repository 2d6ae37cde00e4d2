// Finds the consistent grades that cost the least, by a binary search on all cells at once.
//
// Whether a cell ends at or above some threshold is a yes-or-no choice, and a minimum cut makes
// that choice for all cells together. Since a cell's cost never falls as it gets further from its
// goal, some cheapest answer agrees with the cut. So each cut halves every cell's range, and a
// thousand grades take ten cuts.
import ./cut
import ./limits { Range }
import ./order { Link, Order }

// The grade that a cell would like to have, and what it pays for each step above or below that.
pub data Goal { grade: Size, up: i128, down: i128 }

// Picks a grade from each range, so that no link leads to a milder grade and the total cost is the
// least. Of several such answers, it's the most severe. The ranges come from `limits.tighten`.
pub fn grades_for(
  order: Order,
  goals: [Goal],
  take ranges: List<Range>,
  grade_count: Size,
) -> List<Int> {
  // Each cell's range lies in a block of `width` grades, and blocks are either equal or apart.
  var block_starts = List.filled(order.size, 0), width = 1
  while width < grade_count { width *= 2 }

  while width > 1 {
    width /= 2
    thresholds = block_starts.map(start => start + width)
    ranges = split_ranges(order, goals, ranges, thresholds)
    block_starts = List.filled_by(order.size, cell => {
      if ranges[cell].low >= thresholds[cell] { thresholds[cell] } else { block_starts[cell] }
    })
  }

  block_starts
}

// Keeps the part of each range that's below its threshold, or else the rest.
fn split_ranges(order: Order, goals: [Goal], ranges: [Range], thresholds: [Int]) -> List<Range> {
  // Any other link holds whichever way the cut goes.
  links = order.links.filter(link => {
    thresholds[link.better] == thresholds[link.worse]
      and straddles(ranges[link.better], thresholds[link.better])
      and straddles(ranges[link.worse], thresholds[link.worse])
  })

  gains = List.filled_by(order.size, cell => gain_at(goals[cell], thresholds[cell]))
  is_upper = cut.best_upper_side(links, gains)
  List.filled_by(order.size, cell => split(ranges[cell], thresholds[cell], is_upper[cell]))
}

fn straddles(range: Range, threshold: Int) -> Bool { range.low < threshold <= range.high }

// What a cell saves by stepping up to the threshold from the grade below it.
fn gain_at(goal: Goal, threshold: Int) -> i128 {
  if threshold <= goal.grade { goal.down } else { -goal.up }
}

fn split(range: Range, threshold: Int, is_upper: Bool) -> Range {
  if not straddles(range, threshold) { return range }
  if is_upper { Range { ..range, low: threshold } } else { Range { ..range, high: threshold - 1 } }
}
