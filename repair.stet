// Finds the cheapest repair. obstacle.stet says why there may be none.
part of monotone

// A consistent table, the cells that were changed to make it, in order, and what that cost.
pub data Repair { table: Table, changes: List<Change>, cost: i128 }

// A cell whose grade was changed.
pub data Change { cell: Size, from: Size, to: Size }

// The cheapest way to make the table consistent without changing a locked cell, or moving a grade
// against the direction. Blanks stay blank. Of several cheapest repairs it takes the fewest steps,
// and then the most severe grades.
pub fn Table.repair(self, direction: Direction = :either_way) -> Repair fails Obstacle {
  // It fails just when two demands conflict. It names them, and no repair exists.
  claim if fails obstacle { @is_obstacle(obstacle, direction) }
  claim if succeeds {
    every other: Obstacle { not @is_conflict(other, direction) }
  }

  claim if fails {
    every rival: List<Size?> { not @is_repair(rival, direction) }
  }

  // The repaired table is consistent, and its bounds, locked cells and blanks are as they were.
  claim if succeeds {
    result.table.is_regrading_of(self) and @is_repair(result.table.grading(), direction)
  }

  claim if succeeds { result.table.is_consistent_with(result.table.grading()) }
  claim if succeeds { result.table.keeps_locks_of(self) }
  claim if succeeds { result.table.meets_policy_of(self, direction) }
  claim if succeeds { @are_changes_to(result.table.grading(), result.changes) }

  // The cost is the true one. No repair is cheaper, and none that's as cheap takes fewer steps.
  claim if succeeds { result.cost == @cost_of(result.table.grading()) }
  claim if succeeds {
    every rival: List<Size?> {
      if @is_repair(rival, direction) { @is_no_dearer(result.table.grading(), rival) }
    }
  }

  // No repair that ties with it has a more severe grade in any cell.
  claim if succeeds {
    every rival: List<Size?> {
      if @is_repair(rival, direction) { @wins_any_tie(result.table.grading(), rival) }
    }
  }

  // A consistent table comes back untouched.
  claim if @is_consistent_with(@grading()) {
    succeeds and identical(result.table, self) and result.cost == 0 and result.changes == []
  }

  ranges = limits.tighten(@order, @demanded_ranges(direction)) else {
    prove every rival: List<Size?> { not @is_repair(rival, direction) }

    fail @obstacle(direction)
  }

  prove every other: Obstacle { not @is_conflict(other, direction) }

  // This is more than the steps in any repair.
  scale = i128(@cells.size) * @grades.size
  goals = @cells.map(cell => goal_for(cell, scale))
  spec tight = ranges
  grades = cheapest.grades_for(@order, goals, ranges, @grades.size)
  repair = @regraded(grades)

  spec grading = repair.table.grading()
  proof rising_grades_are_a_repair(self, direction, tight, grades, grading)
  proof regrading_keeps_consistency(self, repair.table, grading)
  prove every rival: List<Size?> {
    if @is_repair(rival, direction) {
      @is_no_dearer(grading, rival) and @wins_any_tie(grading, rival)
    }
  } by {
    beats_rival(self, direction, tight, goals, scale, grades, grading, rival)
  }

  proof if @is_consistent_with(@grading()) {
    no_dearer_than_nothing(self, direction, grading)
    prove repair.table.cells == @cells
  }

  repair
}

// Scaling the costs and adding 1 makes the number of steps break ties. Without that, a cell that's
// free to change might be changed for no reason. A blank passes limits on, and costs nothing.
fn goal_for(cell: Cell, scale: i128) -> Goal {
  require scale >= 0

  grade = cell.grade else return Goal { grade: 0, up: 0, down: 0 }
  Goal { grade, up: scale * cell.cost.up + 1, down: scale * cell.cost.down + 1 }
}

// Gives these grades to the cells that aren't blank.
fn Table.regraded(self, grades: [Int]) -> Repair {
  proved require grades.size == @cells.size and every grade in grades { 0 <= grade < @grades.size }
  claim identical(result.table.order, @order)
  claim result.table.is_regrading_of(self) and @agrees(grades, result.table.grading())
  claim result.cost == @cost_of(result.table.grading())
  claim @are_changes_to(result.table.grading(), result.changes)

  spec grading = @grading_from(grades)
  var cells = copy @cells, changes = List<Change>(), cost: i128 = 0
  for cell, to in grades {
    invariant cells.size == @cells.size
    invariant every at, was in @cells {
      cells[at] == if at < cell { Cell { ..was, grade: grading[at] } } else { was }
    }

    invariant cost == range_list(0, cell).sum(at => @cell_cost(grading, at))
    invariant changes.map(change => Int(change.cell))
      == range_list(0, cell).filter(at => @rise(grading, at) != 0)
    invariant every change in changes { @is_change_to(grading, change) }

    if @cells[cell].grade is some(from) and from != to {
      cells[cell].grade = to
      changes.push(Change { cell, from, to })
      cost += @cells[cell].cost.of_move(from, to)
    }
  }

  prove cells.map(cell => cell.grade) == grading
  Repair { table: Table { ..self, cells }, changes, cost }
}

fn StepCost.of_move(self, from: Size, to: Size) -> i128 {
  if to > from { i128(to - from) * @up } else { i128(from - to) * @down }
}
