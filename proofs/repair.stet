// Lemmas that carry the solver's claims over to a table. The solver grades every cell, even the
// blanks, and works with scaled costs.
part of monotone

// Whether a grading has these grades, apart from the table's blanks.
spec fn Table.agrees(self, grades: [Int], grading: [Size?]) -> Bool {
  grades.size == @cells.size and grading.size == @cells.size and every at, cell in @cells {
    if grading[at] is some(grade) {
      cell.grade is not none and grade == grades[at]
    } else {
      cell.grade is none
    }
  }
}

spec fn Table.grading_from(self, grades: [Int]) -> [Size?] {
  opaque

  require grades.size == @cells.size, every grade in grades { 0 <= grade < @grades.size }
  claim @agrees(grades, result)

  range_list(0, grades.size)
    .map(at => if @cells[at].grade is none { none } else { Size.of(grades[at]) })
}

spec fn Table.are_demand_limits(self, tight: [Range], direction: Direction) -> Bool {
  tight.size == @cells.size and every cell, range in tight {
    is_tightened(@order, @demanded_ranges(direction), cell, range)
  }
}

spec fn Table.are_goals(self, goals: [Goal], scale: Int) -> Bool {
  scale == @cells.size * @grades.size and goals.size == @cells.size and every at, cell in @cells {
    if cell.grade is some(grade) {
      goals[at].grade == grade
        and goals[at].up == scale * cell.cost.up + 1
        and goals[at].down == scale * cell.cost.down + 1
    } else {
      goals[at].up == 0 and goals[at].down == 0
    }
  }
}

// Whether each range has just the grades that its cell's own demands leave it.
spec fn Table.are_demands(self, ranges: [Range], direction: Direction) -> Bool {
  ranges.size == @cells.size and every at, cell in @cells {
    up_to = if cell.is_locked or direction == :raise_only { cell.grade } else { none }
    down_to = if cell.is_locked or direction == :lower_only { cell.grade } else { none }
    ranges[at].low == @lowest(cell, up_to) and ranges[at].high == @highest(cell, down_to)
  }
}

proof fn rising_grades_are_a_repair(
  table: Table,
  direction: Direction,
  tight: [Range],
  grades: [Int],
  grading: [Size?],
) {
  require table.are_demand_limits(tight, direction), is_within(tight, grades)
  require table.order.is_rising(grades), table.agrees(grades, grading)
  claim table.is_repair(grading, direction)

  ranges = table.confining(grading)
  rising_grades_are_consistent(table, grading, ranges, grades)
}

// With each blank at its mildest grade, a repair meets every demand.
proof fn repair_meets_demands(table: Table, direction: Direction, rival: [Size?]) {
  require table.is_repair(rival, direction)

  spec mildest = mildest_grades(table.order, table.confining(rival))
  claim table.order.is_rising(mildest) and table.agrees(mildest, rival)
  claim is_within(table.demanded_ranges(direction), mildest)

  mildest_grades_fit(table.order, table.confining(rival))
}

// With each blank at its mildest grade, a repair is one of the answers that the solver considered.
proof fn repair_was_considered(table: Table, direction: Direction, tight: [Range], rival: [Size?]) {
  require table.are_demand_limits(tight, direction), table.is_repair(rival, direction)

  spec mildest = mildest_grades(table.order, table.confining(rival))
  claim table.order.is_rising(mildest)
    and is_within(tight, mildest)
    and table.agrees(mildest, rival)

  repair_meets_demands(table, direction, rival)
  prove every a in 0..mildest.size {
    every b in 0..mildest.size {
      if table.order.leads(a, b) { mildest[a] <= mildest[b] }
    }
  } by {
    rises_along(table.order, mildest, a, b)
  }
}

proof fn scaled_cost(
  table: Table,
  direction: Direction,
  goals: [Goal],
  scale: Int,
  grades: [Int],
  grading: [Size?],
) {
  require table.are_goals(goals, scale),
    table.agrees(grades, grading),
    table.is_repair(grading, direction)
  claim total_cost(goals, grades) == scale * table.cost_of(grading) + table.steps_to(grading)
  claim 0 <= table.steps_to(grading) < scale

  cells = range_list(0, table.cells.size)
  prove every at in cells {
    cell_cost(goals, grades, at)
      == scale * table.cell_cost(grading, at)
        + max(table.rise(grading, at), -table.rise(grading, at))
  }

  sum_scaled(
    cells,
    scale,
    at => table.cell_cost(grading, at),
    at => scale * table.cell_cost(grading, at),
  )
}

proof fn beats_rival(
  table: Table,
  direction: Direction,
  tight: [Range],
  goals: [Goal],
  scale: Int,
  grades: [Int],
  grading: [Size?],
  rival: [Size?],
) {
  require table.are_demand_limits(tight, direction),
    table.are_goals(goals, scale),
    table.agrees(grades, grading)
  require table.is_repair(grading, direction), table.is_repair(rival, direction)
  require every other: Numbers {
    if table.order.is_rising(other.items) and is_within(tight, other.items) {
      is_preferred(goals, grades, other.items)
    }
  }

  claim table.is_no_dearer(grading, rival) and table.wins_any_tie(grading, rival)

  mildest = Numbers { items: mildest_grades(table.order, table.confining(rival)) }
  repair_was_considered(table, direction, tight, rival)
  scaled_cost(table, direction, goals, scale, grades, grading)
  scaled_cost(table, direction, goals, scale, mildest.items, rival)
}

proof fn no_dearer_than_nothing(table: Table, direction: Direction, grading: [Size?]) {
  require table.is_repair(grading, direction), table.is_no_dearer(grading, table.grading())
  claim grading == table.grading() and table.cost_of(grading) == 0

  prove table.cost_of(table.grading()) == 0 and table.steps_to(table.grading()) == 0
  prove every at in 0..grading.size { table.cell_cost(grading, at) >= 0 }
  prove table.cost_of(grading) >= 0
  prove every at in 0..grading.size { table.rise(grading, at) == 0 }
}
