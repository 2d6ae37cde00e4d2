// Lemmas that carry the solver's claims over to a table. The solver grades every cell, even the
// blanks, and works with scaled costs.
part of monotone

// Whether a grading has these grades, apart from the table's blanks.
spec fn Table.agrees(self, grades: [Int], grading: [Size?]) -> Bool {
  grades.size == @cells.size and grading.size == @cells.size and every at, cell in @cells {
    if grading[at] is some(grade) {
      cell.grade is not none and grade == grades[at]
    } else {
      cell.grade is none
    }
  }
}

spec fn Table.grading_from(self, grades: [Int]) -> [Size?] {
  opaque

  require grades.size == @cells.size, every grade in grades { 0 <= grade < @grades.size }
  claim @agrees(grades, result)

  range_list(0, grades.size)
    .map(at => if @cells[at].grade is none { none } else { Size.of(grades[at]) })
}

spec fn Table.are_demand_limits(self, tight: [Range], direction: Direction) -> Bool {
  tight.size == @cells.size and every cell, range in tight {
    is_tightened(@order, @demanded_ranges(direction), cell, range)
  }
}

spec fn Table.are_goals(self, goals: [Goal], scale: Int) -> Bool {
  scale == @cells.size * @grades.size and goals.size == @cells.size and every at, cell in @cells {
    if cell.grade is some(grade) {
      goals[at].grade == grade
        and goals[at].up == scale * cell.cost.up + 1
        and goals[at].down == scale * cell.cost.down + 1
    } else {
      goals[at].up == 0 and goals[at].down == 0
    }
  }
}

proof fn rising_grades_are_a_repair(
  table: Table,
  direction: Direction,
  tight: [Range],
  grades: [Int],
  grading: [Size?],
) {
  require table.are_demand_limits(tight, direction),
    is_within(tight, grades),
    table.order.is_rising(grades)
  require table.agrees(grades, grading)
  claim table.is_repair(grading, direction)

  prove every better in 0..grading.size {
    every worse in 0..grading.size { not table.violates(grading, better, worse) }
  } by {
    rises_along(table.order, grades, better, worse)
  }
}

// The most severe grade up to a cell, among the first `count` cells, or else 0.
spec fn floor_at(order: Order, grading: [Size?], cell: Int, count: Int) -> Int {
  require 0 <= count <= grading.size
  decreases count
  claim result >= 0
  claim every other in 0..count {
    if order.leads(other, cell) and grading[other] is some(grade) { grade <= result }
  }

  claim result == 0 or any other in 0..count {
    order.leads(other, cell) and grading[other] is some(grade) and grade == result
  }

  if count == 0 { return 0 }
  earlier = floor_at(order, grading, cell, count - 1)
  if order.leads(count - 1, cell) and grading[count - 1] is some(grade) and grade > earlier {
    grade
  } else {
    earlier
  }
}

// Gives each blank the mildest grade that it can have.
spec fn filled_in(order: Order, grading: [Size?]) -> [Int] {
  opaque

  claim result.size == grading.size
  claim every cell in 0..grading.size {
    result[cell] == floor_at(order, grading, cell, grading.size)
  }

  range_list(0, grading.size).map(cell => floor_at(order, grading, cell, grading.size))
}

proof fn floors_rise(order: Order, grading: [Size?], from: Int, to: Int) {
  require order.leads(from, to)
  claim floor_at(order, grading, from, grading.size) <= floor_at(order, grading, to, grading.size)

  prove every other in 0..grading.size {
    if order.leads(other, from) { order.leads(other, to) }
  } by {
    leads_on(order, other, from, to)
  }
}

// Filling in a repair's blanks gives one of the answers that the solver considered.
proof fn repair_can_be_filled_in(
  table: Table,
  direction: Direction,
  tight: [Range],
  rival: [Size?],
) {
  require table.are_demand_limits(tight, direction), table.is_repair(rival, direction)

  spec filled = filled_in(table.order, rival)
  claim table.order.is_rising(filled) and is_within(tight, filled) and table.agrees(filled, rival)

  (order, demanded) = (table.order, table.demanded_ranges(direction))
  prove every link in order.links { filled[link.better] <= filled[link.worse] } by {
    link_leads(order, link.better, link.worse)
    floors_rise(order, rival, link.better, link.worse)
  }

  prove every cell, range in demanded { range.low <= filled[cell] <= range.high }
}

proof fn scaled_cost(
  table: Table,
  direction: Direction,
  goals: [Goal],
  scale: Int,
  grades: [Int],
  grading: [Size?],
) {
  require table.are_goals(goals, scale),
    table.agrees(grades, grading),
    table.is_repair(grading, direction)
  claim total_cost(goals, grades) == scale * table.cost_of(grading) + table.steps_to(grading)
  claim 0 <= table.steps_to(grading) < scale

  cells = range_list(0, table.cells.size)
  prove every at in cells {
    cell_cost(goals, grades, at)
      == scale * table.cell_cost(grading, at)
        + max(table.rise(grading, at), -table.rise(grading, at))
  }

  sum_scaled(
    cells,
    scale,
    at => table.cell_cost(grading, at),
    at => scale * table.cell_cost(grading, at),
  )
}

proof fn beats_rival(
  table: Table,
  direction: Direction,
  tight: [Range],
  goals: [Goal],
  scale: Int,
  grades: [Int],
  grading: [Size?],
  rival: [Size?],
) {
  require table.are_demand_limits(tight, direction),
    table.are_goals(goals, scale),
    table.agrees(grades, grading)
  require table.is_repair(grading, direction), table.is_repair(rival, direction)
  require every other: Numbers {
    if table.order.is_rising(other.items) and is_within(tight, other.items) {
      is_preferred(goals, grades, other.items)
    }
  }

  claim table.is_no_dearer(grading, rival) and table.wins_any_tie(grading, rival)

  filled = Numbers { items: filled_in(table.order, rival) }
  repair_can_be_filled_in(table, direction, tight, rival)
  scaled_cost(table, direction, goals, scale, grades, grading)
  scaled_cost(table, direction, goals, scale, filled.items, rival)
}

proof fn no_dearer_than_nothing(table: Table, direction: Direction, grading: [Size?]) {
  require table.is_repair(grading, direction), table.is_no_dearer(grading, table.grading())
  claim grading == table.grading() and table.cost_of(grading) == 0

  prove table.cost_of(table.grading()) == 0 and table.steps_to(table.grading()) == 0
  prove every at in 0..grading.size { table.cell_cost(grading, at) >= 0 }
  prove table.cost_of(grading) >= 0
  prove every at in 0..grading.size { table.rise(grading, at) == 0 }
}
