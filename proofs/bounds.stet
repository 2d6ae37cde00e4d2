// Why a grading is consistent just when its cells' ranges don't clash, where each range is a cell's
// grade within its own bounds.
part of monotone

spec fn Table.lowest(self, cell: Cell, grade: Size?) -> Int { max(grade else 0, cell.floor else 0) }

spec fn Table.highest(self, cell: Cell, grade: Size?) -> Int {
  min(grade else (@grades.size - 1), cell.ceiling else (@grades.size - 1))
}

spec fn Table.is_grading(self, grading: [Size?]) -> Bool {
  grading.size == @cells.size
    and every grade in grading { grade is not some(number) or number < @grades.size }
}

// Whether the ranges hold each cell to its grade in a grading, and to its own bounds.
spec fn Table.confines(self, grading: [Size?], ranges: [Range]) -> Bool {
  @is_grading(grading) and ranges.size == @cells.size and every at, cell in @cells {
    ranges[at].low == @lowest(cell, grading[at]) and ranges[at].high == @highest(cell, grading[at])
  }
}

spec fn Table.confining(self, grading: [Size?]) -> [Range] {
  opaque

  require @is_grading(grading)
  claim @confines(grading, result)

  range_list(0, grading.size).map(at => Range {
    low: @lowest(@cells[at], grading[at]),
    high: @highest(@cells[at], grading[at]),
  })
}

// The highest `low` up to a cell, among the first `count` cells, or else 0.
spec fn highest_low(order: Order, ranges: [Range], cell: Int, count: Int) -> Int {
  require 0 <= count <= ranges.size
  decreases count
  claim result >= 0
  claim every other in 0..count {
    if order.leads(other, cell) { ranges[other].low <= result }
  }

  claim result == 0
    or any other in 0..count { order.leads(other, cell) and ranges[other].low == result }

  if count == 0 { return 0 }
  earlier = highest_low(order, ranges, cell, count - 1)
  if order.leads(count - 1, cell) { max(earlier, ranges[count - 1].low) } else { earlier }
}

// Gives each cell the mildest grade that it can have.
spec fn mildest_grades(order: Order, ranges: [Range]) -> [Int] {
  opaque

  claim result.size == ranges.size
  claim every cell in 0..ranges.size {
    result[cell] == highest_low(order, ranges, cell, ranges.size)
  }

  range_list(0, ranges.size).map(cell => highest_low(order, ranges, cell, ranges.size))
}

proof fn mildest_grades_fit(order: Order, ranges: [Range]) {
  require ranges.size == order.size, has_no_clash(order, ranges)
  require every range in ranges { range.high >= 0 }

  spec mildest = mildest_grades(order, ranges)
  claim order.is_rising(mildest) and is_within(ranges, mildest)

  prove every link in order.links { mildest[link.better] <= mildest[link.worse] } by {
    link_leads(order, link.better, link.worse)
  }
}

proof fn rising_grades_are_consistent(
  table: Table,
  grading: [Size?],
  ranges: [Range],
  grades: [Int],
) {
  require table.confines(grading, ranges), table.order.is_rising(grades), is_within(ranges, grades)
  claim table.is_consistent_with(grading)

  prove every a in 0..grades.size {
    every b in 0..grades.size {
      if is_no_worse(table.axes, a, b) { grades[a] <= grades[b] }
    }
  } by {
    rises_along(table.order, grades, a, b)
  }

  prove every cell in 0..grades.size { not table.is_in_breach(grading, cell) } by {
    prove 0 <= grades[cell] < table.grades.size and table.allows(cell, grades[cell])
  }
}

proof fn clashes_are_inconsistencies(table: Table, grading: [Size?], ranges: [Range]) {
  require table.confines(grading, ranges)
  claim has_no_clash(table.order, ranges) == table.is_consistent_with(grading)

  if has_no_clash(table.order, ranges) {
    mildest_grades_fit(table.order, ranges)
    rising_grades_are_consistent(table, grading, ranges, mildest_grades(table.order, ranges))
  }
}

proof fn tight_range_is_exact(table: Table, ranges: [Range], cell: Int, tight: Range, grade: Size) {
  require table.confines(table.grading(), ranges), has_no_clash(table.order, ranges)
  require 0 <= cell < ranges.size, table.cells[cell].grade is none, grade < table.grades.size
  require is_tightened(table.order, ranges, cell, tight)
  claim table.is_consistent_with(table.grading().with_item_at(cell, grade))
    == (tight.low <= grade <= tight.high)

  trial = table.grading().with_item_at(cell, grade)
  clashes_are_inconsistencies(table, trial, table.confining(trial))
}

// A cell's strictest bounds are enough to tell whether it's in breach.
proof fn fault_is_a_breach(table: Table, breach: Breach) {
  require table.has_strictest_bounds(breach)
  claim (breach.fault(table.cells[breach.cell].grade) is not none)
    == table.is_in_breach(table.grading(), breach.cell)

  (lowest, highest) =
    (breach.floor?.grade else 0, breach.ceiling?.grade else (table.grades.size - 1))

  // If any grade fits, the mildest that the floor allows does.
  prove table.allows(breach.cell, lowest) == (lowest <= highest)
}

proof fn regrading_keeps_consistency(table: Table, regraded: Table, grading: [Size?]) {
  require regraded.is_regrading_of(table), identical(regraded.order, table.order)
  require table.is_grading(grading), table.is_consistent_with(grading)
  claim regraded.is_consistent_with(grading)

  clashes_are_inconsistencies(regraded, grading, table.confining(grading))
}
