// The terms that the claims are written in. None of this is compiled. The first two sections say
// what a consistent table is, and the others build on them.
part of monotone

// ## Order and violations

// Whether cell `a` has an input that's at least as good as cell `b`'s, on every axis.
pub spec fn is_no_worse(axes: [Axis], a: Int, b: Int) -> Bool {
  last = axes.last() else return true
  width = last.levels.size
  last.is_no_worse(a % width, b % width)
    and is_no_worse(axes[..axes.size - 1], a / width, b / width)
}

// A grading is a list with a grade for each cell, or none where the cell is blank.
pub spec fn Table.grading(self) -> [Size?] { @cells.map(cell => cell.grade) }

// Whether a better input gets a more severe grade.
pub spec fn Table.violates(self, grading: [Size?], better: Int, worse: Int) -> Bool {
  0 <= better < grading.size
    and 0 <= worse < grading.size
    and is_no_worse(@axes, better, worse)
    and grading[better] is some(first)
    and grading[worse] is some(second)
    and first > second
}

// Whether a grading has no violations.
pub spec fn Table.is_sound(self, grading: [Size?]) -> Bool {
  every better in 0..grading.size {
    every worse in 0..grading.size { not @violates(grading, better, worse) }
  }
}

// ## Bounds and consistency

// Whether the cell at `setter` has a floor above this grade, which binds `cell`.
pub spec fn Table.floor_forbids(self, setter: Int, cell: Int, grade: Int) -> Bool {
  0 <= setter < @cells.size
    and is_no_worse(@axes, setter, cell)
    and @cells[setter].floor is some(floor)
    and grade < floor
}

// Whether the cell at `setter` has a ceiling below this grade, which binds `cell`.
pub spec fn Table.ceiling_forbids(self, setter: Int, cell: Int, grade: Int) -> Bool {
  0 <= setter < @cells.size
    and is_no_worse(@axes, cell, setter)
    and @cells[setter].ceiling is some(ceiling)
    and grade > ceiling
}

// Whether a grade is inside every bound that binds a cell.
pub spec fn Table.allows(self, cell: Int, grade: Int) -> Bool {
  every setter in 0..@cells.size {
    not @floor_forbids(setter, cell, grade) and not @ceiling_forbids(setter, cell, grade)
  }
}

// Whether a cell's grade is outside a bound that binds it, or it's blank and every grade would be.
pub spec fn Table.is_in_breach(self, grading: [Size?], cell: Int) -> Bool {
  0 <= cell < grading.size
    and if grading[cell] is some(grade) {
      not @allows(cell, grade)
    } else {
      every grade in 0..@grades.size { not @allows(cell, grade) }
    }
}

// Whether a grading has no violations and no breaches.
pub spec fn Table.is_consistent_with(self, grading: [Size?]) -> Bool {
  @is_sound(grading) and every cell in 0..grading.size { not @is_in_breach(grading, cell) }
}

// ## What a breach records

// Whether a breach has the strictest floor and ceiling that bind its cell, and cells that set them.
pub spec fn Table.has_strictest_bounds(self, breach: Breach) -> Bool {
  breach.cell < @cells.size
    and (breach.floor is not some(floor) or @is_floor_of(breach.cell, floor))
    and (breach.ceiling is not some(ceiling) or @is_ceiling_of(breach.cell, ceiling))
    and (every at, setter in @cells {
      if is_no_worse(@axes, at, breach.cell) and setter.floor is some(other) {
        breach.floor is some(floor) and floor.grade >= other
      }
    })
    and every at, setter in @cells {
      if is_no_worse(@axes, breach.cell, at) and setter.ceiling is some(other) {
        breach.ceiling is some(ceiling) and ceiling.grade <= other
      }
    }
}

pub spec fn Table.is_floor_of(self, cell: Int, floor: Bound) -> Bool {
  floor.set_at < @cells.size
    and @cells[floor.set_at].floor == floor.grade
    and is_no_worse(@axes, floor.set_at, cell)
}

pub spec fn Table.is_ceiling_of(self, cell: Int, ceiling: Bound) -> Bool {
  ceiling.set_at < @cells.size
    and @cells[ceiling.set_at].ceiling == ceiling.grade
    and is_no_worse(@axes, cell, ceiling.set_at)
}

// Whether each bound that a breach records is set, at that cell and that grade.
pub spec fn Table.are_set(self, breach: Breach) -> Bool {
  (breach.floor is not some(floor) or @cells.get(floor.set_at)?.floor == floor.grade)
    and (breach.ceiling is not some(ceiling)
      or @cells.get(ceiling.set_at)?.ceiling == ceiling.grade)
}

// Whether each bound that a breach records is at a cell from which it would bind the breach's own.
// That depends only on the axes, so no edit changes it.
pub spec fn Table.are_binding(self, breach: Breach) -> Bool {
  (breach.floor is not some(floor) or is_no_worse(@axes, floor.set_at, breach.cell))
    and (breach.ceiling is not some(ceiling) or is_no_worse(@axes, breach.cell, ceiling.set_at))
}

// Whether a grade is outside a bound that a breach records.
pub spec fn rules_out(breach: Breach, grade: Int) -> Bool {
  (breach.floor is some(floor) and grade < floor.grade)
    or (breach.ceiling is some(ceiling) and grade > ceiling.grade)
}

// Whether a breach's bounds are set, and rule out its cell's grade, or every grade if it's blank.
pub spec fn Table.still_holds(self, breach: Breach) -> Bool {
  breach.cell < @cells.size
    and @are_set(breach)
    and if @cells[breach.cell].grade is some(grade) {
      rules_out(breach, grade)
    } else {
      every grade in 0..@grades.size { rules_out(breach, grade) }
    }
}

// ## Demands and obstacles

// The grading with just the locked cells filled in.
pub spec fn Table.locked_grading(self) -> [Size?] {
  @cells.map(cell => if cell.is_locked { cell.grade } else { none })
}

// Whether a cell has this demand on it, which holds it at or above the demand's grade.
pub spec fn holds_up(cell: Cell, demand: Demand, direction: Direction) -> Bool {
  match demand.kind {
    :lock => cell.is_locked and cell.grade == demand.grade
    :floor => cell.floor == demand.grade
    :ceiling => false
    :direction => direction == :raise_only and cell.grade == demand.grade
  }
}

// Whether a cell has this demand on it, which holds it at or below the demand's grade.
pub spec fn holds_down(cell: Cell, demand: Demand, direction: Direction) -> Bool {
  match demand.kind {
    :lock => cell.is_locked and cell.grade == demand.grade
    :floor => false
    :ceiling => cell.ceiling == demand.grade
    :direction => direction == :lower_only and cell.grade == demand.grade
  }
}

// Whether one demand holds a cell at or above a grade, and the other holds that cell, or one with a
// worse input, below that grade.
pub spec fn Table.is_conflict(self, obstacle: Obstacle, direction: Direction) -> Bool {
  (better, worse) = (obstacle.violation.better, obstacle.violation.worse)
  better < @cells.size
    and worse < @cells.size
    and is_no_worse(@axes, better, worse)
    and holds_up(@cells[better], obstacle.at_least, direction)
    and holds_down(@cells[worse], obstacle.at_most, direction)
    and obstacle.at_least.grade > obstacle.at_most.grade
}

// Whether an obstacle is a conflict, and is two locked cells if any two contradict each other.
pub spec fn Table.is_obstacle(self, obstacle: Obstacle, direction: Direction) -> Bool {
  @is_conflict(obstacle, direction)
    and if @is_sound(@locked_grading()) {
      (obstacle.at_least.kind != :lock or obstacle.at_most.kind != :lock)
        and obstacle.description
          == @conflict_explanation_of(obstacle.violation, obstacle.at_least, obstacle.at_most)
    } else {
      obstacle.at_least.kind == :lock
        and obstacle.at_most.kind == :lock
        and @violates(@locked_grading(), obstacle.violation.better, obstacle.violation.worse)
        and obstacle.description == @explanation_of(obstacle.violation)
    }
}

// ## Repairs and their costs

// Whether a grading is consistent, keeps the locked cells and the direction, and has the same
// blanks.
pub spec fn Table.is_repair(self, grading: [Size?], direction: Direction) -> Bool {
  grading.size == @cells.size and @is_consistent_with(grading) and every at, cell in @cells {
    (grading[at] is none) == (cell.grade is none)
      and (grading[at] is not some(grade) or grade < @grades.size)
      and (not cell.is_locked or grading[at] == cell.grade)
      and (direction != :raise_only or @rise(grading, at) >= 0)
      and (direction != :lower_only or @rise(grading, at) <= 0)
  }
}

// Whether no grade is below an earlier table's floor on that input or a better one, or above its
// ceiling on that input or a worse one, or has moved against the direction.
pub spec fn Table.meets_policy_of(self, earlier: Table, direction: Direction) -> Bool {
  @cells.size == earlier.cells.size and every at, cell in @cells {
    if cell.grade is some(grade) {
      earlier.cells[at].grade is some(was)
        and (direction != :raise_only or grade >= was)
        and (direction != :lower_only or grade <= was)
        and every other, setter in earlier.cells {
          (not is_no_worse(earlier.axes, other, at) or grade >= (setter.floor else grade))
            and (not is_no_worse(earlier.axes, at, other) or grade <= (setter.ceiling else grade))
        }
    }
  }
}

// Whether two tables differ in nothing but the grades of their cells.
pub spec fn Table.is_regrading_of(self, other: Table) -> Bool {
  identical(@axes, other.axes)
    and @grades == other.grades
    and @has_bounds_of(other)
    and every at, cell in @cells {
      cell.is_locked == other.cells[at].is_locked and cell.cost == other.cells[at].cost
    }
}

// How many grades more severe a cell is in a grading than in the table.
pub spec fn Table.rise(self, grading: [Size?], at: Int) -> Int {
  if 0 <= at < @cells.size
      and at < grading.size
      and @cells[at].grade is some(from)
      and grading[at] is some(to) {
    to - from
  } else {
    0
  }
}

pub spec fn Table.cell_cost(self, grading: [Size?], at: Int) -> Int {
  cell = @cells.get(at) else return 0
  rise = @rise(grading, at)
  if rise > 0 { rise * cell.cost.up } else { -rise * cell.cost.down }
}

// What it costs to change to a grading.
pub spec fn Table.cost_of(self, grading: [Size?]) -> Int {
  range_list(0, @cells.size).sum(at => @cell_cost(grading, at))
}

// How many steps it takes to change to a grading.
pub spec fn Table.steps_to(self, grading: [Size?]) -> Int {
  range_list(0, @cells.size).sum(at => max(@rise(grading, at), -@rise(grading, at)))
}

// Whether a grading is cheaper than its rival, or else is as cheap and takes no more steps.
pub spec fn Table.is_no_dearer(self, grading: [Size?], rival: [Size?]) -> Bool {
  @cost_of(grading) < @cost_of(rival)
    or (@cost_of(grading) == @cost_of(rival) and @steps_to(grading) <= @steps_to(rival))
}

// Whether a grading is nowhere milder than its rival, if they cost the same and take as many steps.
pub spec fn Table.wins_any_tie(self, grading: [Size?], rival: [Size?]) -> Bool {
  @cost_of(grading) != @cost_of(rival)
    or @steps_to(grading) != @steps_to(rival)
    or every at in 0..@cells.size { @rise(grading, at) >= @rise(rival, at) }
}

// Whether the changes list the cells that differ in a grading, in order.
pub spec fn Table.are_changes_to(self, grading: [Size?], changes: [Change]) -> Bool {
  changes.map(change => Int(change.cell))
      == range_list(0, @cells.size).filter(at => @rise(grading, at) != 0)
    and every change in changes { @is_change_to(grading, change) }
}

pub spec fn Table.is_change_to(self, grading: [Size?], change: Change) -> Bool {
  change.cell < @cells.size
    and change.cell < grading.size
    and @cells[change.cell].grade == change.from
    and grading[change.cell] == change.to
}

// ## Ranges and fills

// Whether a range has every grade that would keep the table consistent and no other, and isn't
// empty.
pub spec fn Table.is_exact(self, blank: BlankRange) -> Bool {
  blank.cell < @cells.size
    and blank.lowest <= blank.highest < @grades.size
    and every grade in 0..@grades.size {
      @is_consistent_with(@grading().with_item_at(blank.cell, grade))
        == (blank.lowest <= grade <= blank.highest)
    }
}

// Whether the table would be consistent if this cell had this grade, and the others kept theirs.
pub spec fn Table.fits(self, cell: Int, grade: Size) -> Bool {
  0 <= cell < @cells.size
    and grade < @grades.size
    and @is_consistent_with(@grading().with_item_at(cell, grade))
}

// Whether a grade fits a cell, and every other that does is further from the wanted one.
pub spec fn Table.is_nearest_fit(self, cell: Int, grade: Size, wanted: Size) -> Bool {
  @fits(cell, grade) and every other in 0..@grades.size {
    if other != grade and @fits(cell, other) { distance(grade, wanted) < distance(other, wanted) }
  }
}

pub spec fn distance(a: Int, b: Int) -> Int { max(a - b, b - a) }

pub spec fn is_unlocked_blank(cell: Cell) -> Bool { cell.grade is none and not cell.is_locked }

// Whether a grading gives each unlocked blank the nearest grade that fits, and leaves the other
// cells as they are.
pub spec fn Table.is_filling(self, grading: [Size?], wanted: Size) -> Bool {
  grading.size == @cells.size and every at, cell in @cells {
    if is_unlocked_blank(cell) {
      grading[at] is some(grade) and @is_nearest_fit(at, grade, wanted)
    } else {
      grading[at] == cell.grade
    }
  }
}

// Whether the list has just the cells that differ in a grading, in order, with their grades there.
pub spec fn Table.are_filled_in(self, grading: [Size?], filled: [FilledCell]) -> Bool {
  grading.size == @cells.size
    and filled.map(one => Int(one.cell))
      == range_list(0, @cells.size).filter(at => grading[at] != @cells[at].grade)
    and every one in filled { one.cell < grading.size and grading[one.cell] == one.grade }
}

// ## Making a table, and finding its cells

// How many cells a table with these axes has.
pub spec fn size_of(axes: [Axis]) -> Int {
  claim result > 0

  last = axes.last() else return 1
  size_of(axes[..axes.size - 1]) * last.levels.size
}

// Whether there's at least one grade, and each has a name of its own.
pub spec fn are_grades(grades: [Text]) -> Bool {
  grades.size > 0 and not grades.has("") and are_distinct(grades)
}

// Whether there's a name for each cell, which is a grade's or else is empty.
pub spec fn are_cells_for(axes: [Axis], grades: [Text], cells: [Text]) -> Bool {
  cells.size == size_of(axes) and every name in cells { name == "" or grades.has(name) }
}

// Whether a new cell has the grade with this name, or is blank and has no name.
pub spec fn is_read_from(name: Str, grades: [Text], cost: StepCost, cell: Cell) -> Bool {
  not cell.is_locked
    and cell.cost == cost
    and cell.floor is none
    and cell.ceiling is none
    and if cell.grade is some(grade) {
      grade < grades.size and grades[grade] == name
    } else {
      name == ""
    }
}

// Whether each axis is given one of its own levels.
pub spec fn are_levels_on(axes: [Axis], levels: [Text]) -> Bool {
  levels.size == axes.size and every at, axis in axes { axis.levels.has(levels[at]) }
}

// Whether a cell has these levels, when cells are numbered row by row.
pub spec fn has_levels(axes: [Axis], cell: Int, levels: [Text]) -> Bool {
  if levels.size != axes.size or cell < 0 { return false }
  last = axes.last() else return true
  (width, rest) = (last.levels.size, axes.size - 1)
  last.levels[cell % width] == levels[rest]
    and has_levels(axes[..rest], cell / width, levels[..rest])
}

// A cell's level on each axis.
pub spec fn levels_at(axes: [Axis], cell: Int) -> [Text] {
  require cell >= 0
  claim has_levels(axes, cell, result)

  last = axes.last() else return []
  width = last.levels.size
  levels_at(axes[..axes.size - 1], cell / width) + [last.levels[cell % width]]
}

// ## Edits

// Whether a table is the same as an earlier one, except that it has this cell at `at`.
pub spec fn Table.is_edit_of(self, earlier: Table, at: Int, cell: Cell) -> Bool {
  0 <= at < earlier.cells.size
    and @cells == earlier.cells.with_item_at(at, cell)
    and identical(@axes, earlier.axes)
    and @grades == earlier.grades
}

// Whether each cell that was locked in an earlier table is still locked, and has the same grade.
pub spec fn Table.keeps_locks_of(self, earlier: Table) -> Bool {
  @cells.size == earlier.cells.size
    and @grades == earlier.grades
    and every at, was in earlier.cells {
      if was.is_locked { @cells[at].is_locked and @cells[at].grade == was.grade }
    }
}

// Whether each cell has the same floor and ceiling as in another table.
pub spec fn Table.has_bounds_of(self, other: Table) -> Bool {
  @cells.size == other.cells.size and every at, cell in @cells {
    cell.floor == other.cells[at].floor and cell.ceiling == other.cells[at].ceiling
  }
}

// Whether a floor isn't above a ceiling.
pub spec fn are_in_order(floor: Size?, ceiling: Size?) -> Bool {
  floor is not some(low) or ceiling is not some(high) or low <= high
}

pub spec fn has_valid_bounds(cell: Cell, grade_count: Int) -> Bool {
  (cell.floor is not some(floor) or floor < grade_count)
    and (cell.ceiling is not some(ceiling) or ceiling < grade_count)
    and are_in_order(cell.floor, cell.ceiling)
}

// ## Sentences and failures

// How a person is told of a cell: by its levels, in the order of the axes, and then its grade.
pub spec fn Table.description_of(self, cell: Int) -> [u8] {
  require 0 <= cell < @cells.size

  grade = if @cells[cell].grade is some(number) { @grades[number] } else { "blank" }
  levels_at(@axes, cell).join("/") + " (" + grade + ")"
}

pub spec fn Table.explanation_of(self, violation: Violation) -> [u8] {
  require violation.better < @cells.size, violation.worse < @cells.size

  @description_of(violation.better) + " is a better input than " + @description_of(violation.worse)
}

// Whether a text names a breach's cell, the bounds at fault and where they're set.
pub spec fn Table.is_explanation_of(self, breach: Breach, text: [u8]) -> Bool {
  require breach.cell < @cells.size, @are_set(breach)

  (cell, grade) = (@description_of(breach.cell), @cells[breach.cell].grade)
  if breach.floor is some(floor)
      and breach.ceiling is some(ceiling)
      and floor.grade > ceiling.grade {
    text
      == "no grade for "
        + cell
        + " fits both the floor "
        + @bound_description_of(floor)
        + ", and the ceiling "
        + @bound_description_of(ceiling)
  } else if breach.floor is some(floor) and grade is some(actual) and actual < floor.grade {
    text == cell + " is below the floor " + @bound_description_of(floor)
  } else {
    breach.ceiling is some(ceiling)
      and (grade is some(actual) and actual > ceiling.grade)
      and text == cell + " is above the ceiling " + @bound_description_of(ceiling)
  }
}

pub spec fn Table.bound_description_of(self, bound: Bound) -> [u8] {
  require bound.grade < @grades.size

  @grades[bound.grade].bytes + ", set at " + levels_at(@axes, bound.set_at).join("/")
}

// How a person is told of two demands, unless both are locks.
pub spec fn Table.conflict_explanation_of(
  self,
  cells: Violation,
  at_least: Demand,
  at_most: Demand,
) -> [u8] {
  require cells.better < @cells.size, cells.worse < @cells.size
  require at_least.grade < @grades.size, at_most.grade < @grades.size

  first = @description_of(cells.better) + " is held at or above " + @demand_description_of(at_least)
  if cells.better == cells.worse {
    first + ", and at or below " + @demand_description_of(at_most)
  } else {
    first
      + ", but is a better input than "
      + @description_of(cells.worse)
      + ", which is held at or below "
      + @demand_description_of(at_most)
  }
}

pub spec fn Table.demand_description_of(self, demand: Demand) -> [u8] {
  require demand.grade < @grades.size

  @grades[demand.grade].bytes + match demand.kind {
    :lock => " by its lock"
    :floor => " by its floor"
    :ceiling => " by its ceiling"
    :direction => " by the repair's direction"
  }
}

// Whether a failure has one of the table's violations, and explains it.
pub spec fn Table.is_violation_report(self, problem: Inconsistent) -> Bool {
  @violates(@grading(), problem.violation.better, problem.violation.worse)
    and problem.description == @explanation_of(problem.violation)
}

// Whether the table has no violations, and a failure has one of its breaches and explains it.
pub spec fn Table.is_breach_report(self, problem: InBreach) -> Bool {
  @is_sound(@grading())
    and @is_in_breach(@grading(), problem.breach.cell)
    and @has_strictest_bounds(problem.breach)
    and @is_explanation_of(problem.breach, problem.description)
}

// Whether an error names this cell, and the floor and ceiling that it can't have together.
pub spec fn Table.is_refusal_of(
  self,
  cell: Int,
  floor: Size?,
  ceiling: Size?,
  problem: InputError,
) -> Bool {
  problem is :floor_above_ceiling(description, floor_name, ceiling_name)
    and 0 <= cell < @cells.size
    and description == @description_of(cell)
    and (floor is some(low) and low < @grades.size and floor_name == @grades[low])
    and (ceiling is some(high) and high < @grades.size and ceiling_name == @grades[high])
}
