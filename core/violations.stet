// Lists the pairs of cells whose ranges contradict each other.
import ./limits { Range, Violation }
import ./order { Order }

// Returns each pair once, in order.
pub fn find_all(order: Order, ranges: [Range]) -> List<Violation> {
  successors = order.successors()
  ceilings = limits.ceiling_cells(order, ranges).map(cell => ranges[cell].high)
  var found = List<Violation>()
  for better, range in ranges {
    if ceilings[better] >= range.low { continue }

    for worse in region_under(successors, ceilings, better, range.low) {
      if ranges[worse].high < range.low { found.push(Violation { better, worse }) }
    }
  }

  found.sort()
  found
}

// Finds `start` and the cells after it whose ceilings are below a grade. A cell with a higher
// ceiling has nothing milder after it, so the search doesn't go through it.
fn region_under(successors: [List<Size>], ceilings: [Int], start: Size, grade: Int) -> Set<Size> {
  var region = Set.of([start]), pending: List<Size> = [start]
  while pending.pop() is some(cell) {
    for next in successors[cell] {
      if ceilings[next] < grade and region.add(next) { pending.push(next) }
    }
  }

  region
}
