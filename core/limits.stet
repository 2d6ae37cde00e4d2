// Works out what limits on some cells mean for the others. A cell that's pinned to a grade has a
// range of just that grade, and a free cell has the range of all grades.

part proofs/strictest
part strictest

import ./order { Link, Order, leads_on, link_leads, rises_along }
import ./product { is_product, size_of_all, step_leads }

// The grades from `low` to `high`, including both.
pub data Range { low: Int, high: Int }

// Two cells, of which `better` has the better input and yet the more severe grade.
pub data Violation { better: Size, worse: Size }

Violation is Ordered

// The first cell whose `low` is above the `high` of itself or a cell after it, and the one of those
// with the lowest `high`. `tie_breakers` is as in strictest.stet.
pub fn first_clash(order: Order, ranges: [Range], tie_breakers: [Order] = []) -> Violation? {
  proved require ranges.size == order.size and can_break_ties(tie_breakers, order)
  claim result is not some(pair) or is_clash(order, ranges, pair.better, pair.worse)
  claim (result is none) == has_no_clash(order, ranges)

  clash_among(ranges, strictest_after(order, ranges, tie_breakers))
}

// Narrows each range to the grades that its cell can have in a consistent table. It returns none if
// two ranges clash, so that there's no such table.
pub fn tighten(order: Order, ranges: [Range]) -> List<Range>? {
  proved require ranges.size == order.size
  claim (result is not none) == has_no_clash(order, ranges)
  claim if result is some(tight) {
    is_tight(order, tight)
      and every cell in 0..order.size { is_tightened(order, ranges, cell, tight[cell]) }
  }

  after = strictest_after(order, ranges)
  if clash_among(ranges, after) is not none { return none }

  before = strictest_before(order, ranges)
  prove every cell in 0..order.size { ranges[before[cell]].low <= ranges[after[cell]].high } by {
    leads_on(order, before[cell], cell, after[cell])
  }

  tight = List.filled_by(order.size, cell => {
    Range { low: ranges[before[cell]].low, high: ranges[after[cell]].high }
  })

  prove every link in order.links {
    tight[link.better].low <= tight[link.worse].low
      and tight[link.better].high <= tight[link.worse].high
  } by {
    link_leads(order, link.better, link.worse)
  }

  tight
}

// For each cell, the lowest `high` among itself and the cells after it.
pub fn lowest_highs(order: Order, ranges: [Range]) -> List<Int> {
  proved require ranges.size == order.size
  claim order.is_rising(result) and every cell, range in ranges { result[cell] <= range.high }

  after = strictest_after(order, ranges)
  highs = after.map(cell => ranges[cell].high)
  prove every link in order.links { highs[link.better] <= highs[link.worse] } by {
    leads_on(order, link.better, link.worse, after[link.worse])
  }

  highs
}

// The first cell that clashes with the one that `after` gives for it.
fn clash_among(ranges: [Range], after: [Size]) -> Violation? {
  proved require after.size == ranges.size and every cell in after { cell < ranges.size }
  claim if result is some(pair) {
    pair.better < after.size
      and pair.worse == after[pair.better]
      and ranges[pair.better].low > ranges[pair.worse].high
  } else {
    every better, worse in after { ranges[better].low <= ranges[worse].high }
  }

  for better, worse in after {
    if ranges[better].low > ranges[worse].high { return Violation { better, worse } }
  }

  none
}

// Negates the grades. Together with a reversed order, that turns lows into highs.
pub fn mirrored(ranges: [Range]) -> List<Range> {
  ranges.map(range => Range { low: -range.high, high: -range.low })
}

// The claims are written in terms of these definitions.

// Whether one cell comes before another, and yet has to be more severe.
pub spec fn is_clash(order: Order, ranges: [Range], better: Int, worse: Int) -> Bool {
  0 <= better < ranges.size
    and 0 <= worse < ranges.size
    and order.leads(better, worse)
    and ranges[better].low > ranges[worse].high
}

pub spec fn has_no_clash(order: Order, ranges: [Range]) -> Bool {
  every better in 0..ranges.size {
    every worse in 0..ranges.size { not is_clash(order, ranges, better, worse) }
  }
}

// Whether no range is empty, and neither end of a range falls along a link.
pub spec fn is_tight(order: Order, ranges: [Range]) -> Bool {
  ranges.size == order.size
    and (every range in ranges { range.low <= range.high })
    and every link in order.links {
      ranges[link.better].low <= ranges[link.worse].low
        and ranges[link.better].high <= ranges[link.worse].high
    }
}

// Whether `tight` goes from the highest `low` up to a cell to the lowest `high` from it on.
pub spec fn is_tightened(order: Order, ranges: [Range], cell: Int, tight: Range) -> Bool {
  (every other, range in ranges {
    if order.leads(other, cell) { range.low <= tight.low }
  })
    and (any other, range in ranges { order.leads(other, cell) and range.low == tight.low })
    and (every other, range in ranges {
      if order.leads(cell, other) { tight.high <= range.high }
    })
    and (any other, range in ranges { order.leads(cell, other) and range.high == tight.high })
}
