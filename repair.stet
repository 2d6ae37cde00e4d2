part of monotone

// A consistent table, the cells that were changed to make it, in order, and what that cost.
pub data Repair { table: Table, changes: List<Change>, cost: i128 }

// A cell whose grade was changed.
pub data Change { cell: Size, from: Size, to: Size }

// Two locked cells that contradict each other, so that no repair exists until one is unlocked.
pub data Obstacle { violation: Violation, description: Text }

Obstacle is Shown {
  fn text(self) -> Text { "two locked cells contradict each other: {@description}" }
}

// The cheapest way to make the table consistent without changing a locked cell. Blanks stay blank.
// Of several cheapest repairs it takes the fewest steps, and then the most severe grades.
pub fn Table.repair(self) -> Repair fails Obstacle {
  ranges = limits.tighten(@order, @locked_ranges()) catch violation {
    fail Obstacle { violation, description: @explain(violation) }
  }

  // This is more than the steps in any repair.
  scale = i128(@cells.size) * @grades.size
  goals = @cells.map(cell => goal_for(cell, scale))
  @regraded(cheapest.grades_for(@order, goals, ranges, @grades.size))
}

// Pins every locked cell to its grade.
fn Table.locked_ranges(self) -> List<Range> {
  @cells.map(cell => range_for(if cell.is_locked { cell.grade } else { none }, @grades.size))
}

// Scaling the costs and adding 1 makes the number of steps break ties. Without that, a cell that's
// free to change might be changed for no reason. A blank passes limits on, and costs nothing.
fn goal_for(cell: Cell, scale: i128) -> Goal {
  grade = cell.grade else return Goal { grade: 0, up: 0, down: 0 }
  Goal { grade, up: scale * cell.cost.up + 1, down: scale * cell.cost.down + 1 }
}

// Gives these grades to the cells that aren't blank.
fn Table.regraded(self, grades: [Int]) -> Repair {
  var cells = copy @cells, changes = List<Change>(), cost: i128 = 0
  for cell, to in grades {
    if @cells[cell].grade is some(from) and from != to {
      cells[cell].grade = to
      changes.push(Change { cell, from, to })
      cost += @cells[cell].cost.of_move(from, to)
    }
  }

  Repair { table: Table { ..self, cells }, changes, cost }
}

fn StepCost.of_move(self, from: Size, to: Size) -> i128 {
  if to > from { i128(to - from) * @up } else { i128(from - to) * @down }
}
