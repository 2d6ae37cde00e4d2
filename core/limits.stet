// Works out what limits on some cells mean for the others. A cell that's pinned to a grade has a
// range of just that grade, and a free cell has the range of all grades.
import ./order { Order, leads_on, link_leads, rises_along }

// The grades from `low` to `high`, including both.
pub data Range { low: Int, high: Int }

// Two cells, of which `better` has the better input and yet the more severe grade.
pub data Violation { better: Size, worse: Size }

Violation is Ordered

// Narrows each range to the grades that its cell can have in a consistent table. If there's no such
// table, it fails with two cells whose ranges rule one out.
pub fn tighten(order: Order, ranges: [Range]) -> List<Range> fails Violation {
  proved require ranges.size == order.size
  claim if fails pair { is_clash(order, ranges, pair.better, pair.worse) }
  claim if succeeds { has_no_clash(order, ranges) and is_tight(order, result) }
  claim if succeeds {
    every cell in 0..order.size { is_tightened(order, ranges, cell, result[cell]) }
  }

  ceilings = ceiling_cells(order, ranges)
  for better, worse in ceilings {
    if ranges[better].low > ranges[worse].high { fail Violation { better, worse } }
  }

  floors = floor_cells(order, ranges)
  prove every cell in 0..order.size { ranges[floors[cell]].low <= ranges[ceilings[cell]].high } by {
    leads_on(order, floors[cell], cell, ceilings[cell])
  }

  tight = List.filled_by(order.size, cell => {
    Range { low: ranges[floors[cell]].low, high: ranges[ceilings[cell]].high }
  })

  prove every link in order.links {
    tight[link.better].low <= tight[link.worse].low
      and tight[link.better].high <= tight[link.worse].high
  } by {
    link_leads(order, link.better, link.worse)
  }

  tight
}

// For each cell, the one with the highest `low` among itself and the cells before it.
fn floor_cells(order: Order, ranges: [Range]) -> List<Size> {
  proved require ranges.size == order.size
  claim are_floors(order, ranges, result)

  ceiling_cells(order.reversed(), mirrored(ranges))
}

// For each cell, the one with the lowest `high` among itself and the cells after it.
pub fn ceiling_cells(order: Order, ranges: [Range]) -> List<Size> {
  proved require ranges.size == order.size
  claim are_ceilings(order, ranges, result)

  improved_ceilings(order, ranges, List.filled_by(order.size, cell => Size(cell)))
}

// The same, given a guess for each cell, which is kept unless another cell has a lower `high`.
pub fn improved_ceilings(order: Order, ranges: [Range], take ceilings: List<Size>) -> List<Size> {
  proved require ranges.size == order.size and are_guesses(order, ranges, ceilings)
  claim are_ceilings(order, ranges, result)

  // Given how an Order lists its links, the second pass finds nothing left to do.
  loop {
    invariant are_guesses(order, ranges, ceilings)

    var is_settled = true
    for at, link in reverse order.links {
      invariant if is_settled {
        every done in order.links[at..] {
          ranges[ceilings[done.better]].high <= ranges[ceilings[done.worse]].high
        }
      }

      if ranges[ceilings[link.worse]].high < ranges[ceilings[link.better]].high {
        proof link_leads(order, link.better, link.worse)
        proof leads_on(order, link.better, link.worse, ceilings[link.worse])
        ceilings[link.better] = ceilings[link.worse]
        is_settled = false
      }
    }

    if is_settled { break }
  }

  prove every cell, ceiling in ceilings {
    every other in 0..order.size {
      if order.leads(cell, other) { ranges[ceiling].high <= ranges[other].high }
    }
  } by {
    rises_along(order, ceilings.map(at => ranges[at].high), cell, other)
  }

  ceilings
}

// Negates the grades. Together with a reversed order, that turns floors into ceilings.
pub fn mirrored(ranges: [Range]) -> List<Range> {
  ranges.map(range => Range { low: -range.high, high: -range.low })
}

// The claims are written in terms of these definitions.

// Whether one cell comes before another, and yet has to be more severe.
pub spec fn is_clash(order: Order, ranges: [Range], better: Int, worse: Int) -> Bool {
  0 <= better < ranges.size
    and 0 <= worse < ranges.size
    and order.leads(better, worse)
    and ranges[better].low > ranges[worse].high
}

pub spec fn has_no_clash(order: Order, ranges: [Range]) -> Bool {
  every better in 0..ranges.size {
    every worse in 0..ranges.size { not is_clash(order, ranges, better, worse) }
  }
}

// Whether no range is empty, and neither end of a range falls along a link.
pub spec fn is_tight(order: Order, ranges: [Range]) -> Bool {
  ranges.size == order.size
    and (every range in ranges { range.low <= range.high })
    and every link in order.links {
      ranges[link.better].low <= ranges[link.worse].low
        and ranges[link.better].high <= ranges[link.worse].high
    }
}

// Whether `tight` goes from the highest `low` up to a cell to the lowest `high` from it on.
pub spec fn is_tightened(order: Order, ranges: [Range], cell: Int, tight: Range) -> Bool {
  (every other, range in ranges {
    if order.leads(other, cell) { range.low <= tight.low }
  })
    and (any other, range in ranges { order.leads(other, cell) and range.low == tight.low })
    and (every other, range in ranges {
      if order.leads(cell, other) { tight.high <= range.high }
    })
    and (any other, range in ranges { order.leads(cell, other) and range.high == tight.high })
}

// Whether each cell has a target, which is itself or comes after it.
pub spec fn points_ahead(order: Order, targets: [Size]) -> Bool {
  targets.size == order.size
    and every cell, target in targets { target < order.size and order.leads(cell, target) }
}

// Whether each cell also has a target whose `high` is no higher than its own.
pub spec fn are_guesses(order: Order, ranges: [Range], targets: [Size]) -> Bool {
  ranges.size == order.size
    and points_ahead(order, targets)
    and every cell, target in targets { ranges[target].high <= ranges[cell].high }
}

// Whether each cell has the one with the lowest `high` among itself and the cells after it.
pub spec fn are_ceilings(order: Order, ranges: [Range], ceilings: [Size]) -> Bool {
  ranges.size == order.size and points_ahead(order, ceilings) and every cell, ceiling in ceilings {
    every other in 0..order.size {
      if order.leads(cell, other) { ranges[ceiling].high <= ranges[other].high }
    }
  }
}

// Whether each cell has the one with the highest `low` among itself and the cells before it.
pub spec fn are_floors(order: Order, ranges: [Range], floors: [Size]) -> Bool {
  ranges.size == order.size and floors.size == order.size and every cell, floor in floors {
    floor < order.size and order.leads(floor, cell) and every other in 0..order.size {
      if order.leads(other, cell) { ranges[other].low <= ranges[floor].low }
    }
  }
}
