// Finds the consistent grades that cost the least, by a binary search on all cells at once.
//
// Whether a cell ends at or above some threshold is a yes-or-no choice, and a minimum cut makes
// that choice for all cells together. Since each cell's cost is convex in its grade, some cheapest
// answer agrees with the cut. So each cut halves the grades that are left for every cell, and a
// thousand grades take ten cuts.

part proofs/cheapest

import ./cut { Numbers, is_best_side, is_shift, term, weighted }
import ./limits { Range, is_tight }
import ./order { Link, Order }

// The grade that a cell would like to have, and what it pays for each step above or below that.
pub data Goal { grade: Size, up: i128, down: i128 } where up >= 0 and down >= 0

// Picks a grade from each range, so that no link leads to a milder grade and the total cost is the
// least. Of several such answers, it's the most severe. The ranges come from `limits.tighten`.
pub fn grades_for(
  order: Order,
  goals: [Goal],
  take ranges: List<Range>,
  grade_count: Size,
) -> List<Int> {
  proved require goals.size == order.size and is_tight(order, ranges)
  proved require every range in ranges { 0 <= range.low and range.high < grade_count }
  claim order.is_rising(result) and is_within(old ranges, result)
  claim every rival: Numbers {
    if order.is_rising(rival.items) and is_within(old ranges, rival.items) {
      is_preferred(goals, result, rival.items)
    }
  }

  // Each cell's range lies in a block of `width` grades, and blocks are either equal or apart.
  var block_starts = List.filled(order.size, 0), width = 1
  while width < grade_count { width *= 2 }

  while width > 1 {
    invariant is_power_of_two(width) and is_tight(order, ranges)
    invariant are_in_blocks(order, ranges, block_starts, width)

    // This is why the answer is the best: no round gives up anything better than what it keeps.
    invariant is_safe_narrowing(order, goals, old ranges, ranges)

    width /= 2
    thresholds = block_starts.map(start => start + width)
    ranges = split_ranges(order, goals, ranges, thresholds)
    block_starts = List.filled_by(order.size, cell => {
      if ranges[cell].low >= thresholds[cell] { thresholds[cell] } else { block_starts[cell] }
    })
  }

  prove every rival: Numbers {
    if order.is_rising(rival.items) and is_within(old ranges, rival.items) {
      is_preferred(goals, block_starts, rival.items)
    }
  } by {
    prove clamped(ranges, rival.items) == block_starts
    prove clamped(old ranges, rival.items) == rival.items
  }

  block_starts
}

// How many cuts `grades_for` makes.
pub fn cut_count(grade_count: Size) -> Int {
  var count = 0
  while 2.pow(count) < grade_count { count += 1 }
  count
}

expect [1, 2, 3, 4, 5, 1000].map(grade_count => cut_count(grade_count)) == [0, 1, 2, 2, 3, 10]

// Keeps the part of each range that's below its threshold, or else the rest.
fn split_ranges(order: Order, goals: [Goal], ranges: [Range], thresholds: [Int]) -> List<Range> {
  proved require goals.size == order.size
    and thresholds.size == order.size
    and is_tight(order, ranges)
  proved require are_independent(order, ranges, thresholds)
  claim is_tight(order, result) and is_safe_narrowing(order, goals, ranges, result)
  claim every cell, range in result { not straddles(range, thresholds[cell]) }

  links = order.links.filter(link => is_at_stake(link, ranges, thresholds))
  gains = List.filled_by(order.size, cell => gain_at(goals[cell], thresholds[cell]))
  is_upper = cut.best_upper_side(links, gains)
  halves = List.filled_by(order.size, cell => split(ranges[cell], thresholds[cell], is_upper[cell]))

  prove every rival: Numbers {
    if order.is_rising(rival.items) {
      is_preferred(goals, clamped(halves, rival.items), clamped(ranges, rival.items))
    }
  } by {
    (before, after) = (clamped(ranges, rival.items), clamped(halves, rival.items))
    shift = Numbers { items: differences(before, after) }

    prove is_shift(links, is_upper, shift.items)
    moves_save_their_gains(goals, thresholds, gains, before, after)
  }

  halves
}

// Any other link holds whichever way the cut goes.
fn is_at_stake(link: Link, ranges: [Range], thresholds: [Int]) -> Bool {
  threshold = thresholds[link.better]
  threshold == thresholds[link.worse]
    and straddles(ranges[link.better], threshold)
    and straddles(ranges[link.worse], threshold)
}

fn straddles(range: Range, threshold: Int) -> Bool { range.low < threshold <= range.high }

// What a cell saves by stepping up to the threshold from the grade below it.
fn gain_at(goal: Goal, threshold: Int) -> i128 {
  if threshold <= goal.grade { goal.down } else { -goal.up }
}

fn split(range: Range, threshold: Int, is_upper: Bool) -> Range {
  if not straddles(range, threshold) { return range }
  if is_upper { Range { ..range, low: threshold } } else { Range { ..range, high: threshold - 1 } }
}

// The claims are written in terms of these definitions.

pub spec fn is_within(ranges: [Range], grades: [Int]) -> Bool {
  grades.size == ranges.size
    and every cell, range in ranges { range.low <= grades[cell] <= range.high }
}

// Whether some grades are cheaper than a rival, or else are as cheap and nowhere milder.
pub spec fn is_preferred(goals: [Goal], grades: [Int], rival: [Int]) -> Bool {
  total_cost(goals, grades) < total_cost(goals, rival)
    or (total_cost(goals, grades) == total_cost(goals, rival) and is_nowhere_below(grades, rival))
}

pub spec fn is_nowhere_below(grades: [Int], rival: [Int]) -> Bool {
  grades.size == rival.size and every cell, grade in grades { grade >= rival[cell] }
}

pub spec fn total_cost(goals: [Goal], grades: [Int]) -> Int {
  range_list(0, goals.size).sum(cell => cell_cost(goals, grades, cell))
}

pub spec fn cell_cost(goals: [Goal], grades: [Int], cell: Int) -> Int {
  if 0 <= cell < goals.size and cell < grades.size { goals[cell].cost_at(grades[cell]) } else { 0 }
}

pub spec fn Goal.cost_at(self, grade: Int) -> Int {
  if grade > @grade { @up * (grade - @grade) } else { @down * (@grade - grade) }
}
