// Lists the pairs of cells whose ranges contradict each other.
import ./limits { Range, Violation }
import ./order { Order }

// Returns each pair once, in order.
//
// `trend` is any consistent grading. In every violation, the better cell is above the trend or the
// worse cell is below it, so only those cells need a search. Searching from every cell would take
// quadratic time for a single typo in the table's last corner.
pub fn find_all(order: Order, ranges: [Range], trend: [Int]) -> List<Violation> {
  too_severe = find_above_trend(order, ranges, trend)
  too_mild = find_above_trend(order.reversed(), limits.mirrored(ranges), trend.map(grade => -grade))
  var found =
    too_severe + too_mild.map(pair => Violation { better: pair.worse, worse: pair.better })
  found.sort()
  found.dedup()
  found
}

// The violations whose better cell is above the trend.
fn find_above_trend(order: Order, ranges: [Range], trend: [Int]) -> List<Violation> {
  successors = order.successors()
  ceilings = limits.ceiling_cells(order, ranges).map(cell => ranges[cell].high)
  var found = List<Violation>()
  for better, range in ranges {
    if range.low <= trend[better] { continue }

    for worse in region_under(successors, ceilings, better, range.low) {
      if ranges[worse].high < range.low { found.push(Violation { better, worse }) }
    }
  }

  found
}

// Finds `start` and the cells after it whose ceilings are below a grade. A cell with a higher
// ceiling has nothing milder after it, so the search doesn't go through it.
fn region_under(successors: [List<Size>], ceilings: [Int], start: Size, grade: Int) -> Set<Size> {
  var region = Set.of([start]), pending: List<Size> = [start]
  while pending.pop() is some(cell) {
    for next in successors[cell] {
      if ceilings[next] < grade and region.add(next) { pending.push(next) }
    }
  }

  region
}
