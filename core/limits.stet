// Works out what limits on some cells mean for the others. A cell that's pinned to a grade has a
// range of just that grade, and a free cell has the range of all grades.
import ./order { Order }

// The grades from `low` to `high`, including both.
pub data Range { low: Int, high: Int }

// Two cells, of which `better` has the better input and yet the more severe grade.
pub data Violation { better: Size, worse: Size }

Violation is Ordered

// Narrows each range to the grades that its cell can have in a consistent table. If there's no such
// table, it fails with two cells whose ranges rule one out.
pub fn tighten(order: Order, ranges: [Range]) -> List<Range> fails Violation {
  ceilings = ceiling_cells(order, ranges)
  for better, worse in ceilings {
    if ranges[better].low > ranges[worse].high { fail Violation { better, worse } }
  }

  floors = ceiling_cells(order.reversed(), mirrored(ranges))
  List.filled_by(order.size, cell => Range {
    low: ranges[floors[cell]].low,
    high: ranges[ceilings[cell]].high,
  })
}

// For each cell, the one with the lowest `high` among itself and the cells after it.
pub fn ceiling_cells(order: Order, ranges: [Range]) -> List<Size> {
  var ceilings = List.filled_by(order.size, cell => Size(cell))

  // Given how an Order lists its links, the second pass finds nothing left to do.
  loop {
    var is_settled = true
    for link in reverse order.links {
      if ranges[ceilings[link.worse]].high < ranges[ceilings[link.better]].high {
        ceilings[link.better] = ceilings[link.worse]
        is_settled = false
      }
    }

    if is_settled { return ceilings }
  }
}

// Negates the grades. Together with a reversed order, that turns floors into ceilings.
pub fn mirrored(ranges: [Range]) -> List<Range> {
  ranges.map(range => Range { low: -range.high, high: -range.low })
}
