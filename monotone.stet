// Finds the places in a graded table where a better input gets a worse outcome, and computes the
// cheapest repair that keeps its locks and bounds.
//
// Cells and grades are numbered from 0. Grade 0 is the mildest, and cells are numbered row by row,
// so the last axis changes fastest. `cell_at` and `grade_named` find those numbers by name, and
// passing a number that's out of range panics, as it does with a list.

pub module

part bounds
part fill
part meaning
part obstacle
part orders
part proofs/bounds
part proofs/fill
part proofs/monotone
part proofs/repair
part repair

import ./axis as axis_module
import ./core/cheapest { Goal, cell_cost, is_preferred, is_within, total_cost }
import ./core/cut { Numbers }
import ./core/limits { Range, has_no_clash, is_clash, is_tightened }
import ./core/order { Order, leads_on, link_leads, rises_along }
import ./core/product { all_lead, is_product, size_of_all }
import ./core/violations
import ./input_error
import ./names { are_distinct }

pub type Axis = axis_module.Axis
pub type InputError = input_error.InputError
pub type Violation = limits.Violation

// What it costs to move a cell by one grade. A step up makes it more severe.
pub data StepCost { up: u32 = 1, down: u32 = 1 }

// A cell with no grade is blank. `floor` and `ceiling` are the bounds that are set at this cell,
// and those of other cells may bind it too.
pub data Cell {
  grade: Size?,
  is_locked: Bool,
  cost: StepCost,
  floor: Size? = none,
  ceiling: Size? = none,
}

pub type Table {
  pub readonly axes: List<Axis>,
  pub readonly grades: List<Text>,
  pub readonly cells: List<Cell>,
  order: Order,
}
  claim are_grades(@grades)
    and every cell in @cells { cell.grade is not some(grade) or grade < @grades.size }
  claim every cell in @cells { has_valid_bounds(cell, @grades.size) }
  claim @order.size == @cells.size and is_order_of(@axes, @order)
  // Only `unlock` lets a locked cell change. This covers any method that's added later.
  claim every pub method except [unlock] { @keeps_locks_of(old self) }
  claim every pub method except [set_floor, set_ceiling] { @has_bounds_of(old self) }

Table is Equal

// The grades that a blank cell could be given, from `lowest` to `highest` and including both.
pub data BlankRange { cell: Size, lowest: Size, highest: Size }

// The table has this violation, and maybe others, so no grade in a blank cell would make it
// consistent.
pub data Inconsistent { violation: Violation, description: Text }

Inconsistent is Shown {
  fn text(self) -> Text { "the table is inconsistent: {@description}" }
}

// The table has no violations, but it has this breach, and maybe others.
pub data InBreach { breach: Breach, description: Text }

InBreach is Shown {
  fn text(self) -> Text { "the table is inconsistent: {@description}" }
}

// `grades` goes from the mildest to the most severe. `cells` has the name of each cell's grade, row
// by row, or "" for a blank. Every cell starts unlocked, with the same cost and no bounds.
pub fn Table.new(
  take axes: List<Axis>,
  take grades: List<Text>,
  cells: [Text],
  cost: StepCost = StepCost {},
) -> Table fails InputError {
  claim succeeds == (are_grades(old grades) and are_cells_for(old axes, old grades, cells))
  claim if succeeds {
    identical(result.axes, old axes) and result.grades == old grades
  }

  claim if succeeds {
    result.cells.size == cells.size
      and every at, cell in result.cells { is_read_from(cells[at], old grades, cost, cell) }
  }

  if grades.is_empty() { fail :no_grades }
  if grades.has("") { fail :unnamed_grade }
  if names.first_repeat(grades) is some(grade) { fail :repeated_grade(grade) }

  // This comes before the order is built, so that axes alone can't ask for endless memory.
  if cell_count(axes) != cells.size {
    fail :wrong_cell_count(axes.map(axis => axis.levels.size), cells.size)
  }

  numbers = names.positions_of(grades)
  var parsed = List<Cell>()
  for name in cells {
    grade = numbers.get(name)
    if grade is none and name != "" { fail :unknown_grade(name) }
    parsed.push(Cell { grade, is_locked: false, cost })
  }

  order = order_of(axes)
  Table { axes, grades, cells: parsed, order }
}

// Returns none if the count doesn't fit in an Int.
fn cell_count(axes: [Axis]) -> Int? {
  claim if result is some(count) { count == size_of(axes) } else { size_of(axes) > Int.max_value() }

  var count = 1
  for axis in axes { count = try count.checked_mul(axis.levels.size) }

  count
}

// The number of the cell that has these levels, one for each axis.
pub fn Table.cell_at(self, levels: [Text]) -> Size fails InputError {
  claim never panics
  claim succeeds == are_levels_on(@axes, levels)
  claim if succeeds { result < @cells.size and has_levels(@axes, result, levels) }

  if levels.size != @axes.size { fail :wrong_level_count(@axes.size, levels.size) }

  var cell: Size = 0
  for at, axis in @axes {
    invariant cell < size_of(@axes[..at]) and has_levels(@axes[..at], cell, levels[..at])

    proof fewer_axes_fewer_cells(@axes, at + 1)
    position = axis.position_of(levels[at])
    cell = cell * axis.levels.size + position
  }

  cell
}

// A cell's level on each axis.
pub fn Table.levels_of(self, cell: Size) -> List<Text> {
  require cell < @cells.size
  claim result == levels_at(@axes, cell)
  claim @cell_at(result) == cell

  var levels = List<Text>(), rest = cell
  for at, axis in reverse @axes {
    invariant levels_at(@axes, cell) == levels_at(@axes[..at], rest) + levels.reversed()

    levels.push(axis.levels[rest % axis.levels.size])
    rest /= axis.levels.size
  }

  levels.reverse()
  proof levels_name_one_cell(@axes, cell)
  levels
}

pub fn Table.grade_named(self, name: Str) -> Size fails InputError {
  claim succeeds == @grades.has(name)
  claim if succeeds { result < @grades.size and @grades[result] == name }

  @grades.find_where(grade => grade == name) else fail :unknown_grade(name)
}

// The name of a cell's grade, or "" if it's blank, as `Table.new` takes it.
pub fn Table.grade_name(self, cell: Size) -> Str {
  require cell < @cells.size
  claim if @cells[cell].grade is some(grade) { @grade_named(result) == grade } else { result == "" }

  if @cells[cell].grade is some(grade) { @grades[grade] } else { "" }
}

// A cell's levels and grade for a person to read, such as "likely/minor (high)".
pub fn Table.describe(self, cell: Size) -> Text {
  require cell < @cells.size
  claim result == @description_of(cell)

  grade = if @cells[cell].grade is none { "blank" } else { @grade_name(cell) }
  "{@levels_of(cell).join("/")} ({grade})"
}

// A violation for a person to read.
pub fn Table.explain(self, violation: Violation) -> Text {
  require violation.better < @cells.size, violation.worse < @cells.size
  claim result == @explanation_of(violation)

  "{@describe(violation.better)} is a better input than {@describe(violation.worse)}"
}

// Gives a cell a grade, or makes it blank. A locked cell has to be unlocked first.
pub fn Table.set_grade(edit self, cell: Size, grade: Size?) fails InputError {
  require cell < @cells.size
  require grade is not some(number) or number < @grades.size

  spec was = old @cells[cell]
  claim never panics
  claim fails == (was.is_locked and was.grade != grade)
  claim if succeeds { @is_edit_of(old self, cell, Cell { ..was, grade }) }
  claim if fails { identical(self, old self) }
  claim if fails problem {
    problem is :locked_cell(text) and text == @description_of(cell)
  }

  if @cells[cell].is_locked and @cells[cell].grade != grade { fail :locked_cell(@describe(cell)) }
  @cells[cell].grade = grade
}

pub fn Table.set_cost(edit self, cell: Size, cost: StepCost) {
  require cell < @cells.size
  claim never panics
  claim @is_edit_of(old self, cell, Cell { ..old @cells[cell], cost })

  @cells[cell].cost = cost
}

pub fn Table.lock(edit self, cell: Size) {
  require cell < @cells.size
  claim never panics
  claim @is_edit_of(old self, cell, Cell { ..old @cells[cell], is_locked: true })

  @cells[cell].is_locked = true
}

pub fn Table.unlock(edit self, cell: Size) {
  require cell < @cells.size
  claim never panics
  claim @is_edit_of(old self, cell, Cell { ..old @cells[cell], is_locked: false })

  @cells[cell].is_locked = false
}

// Whether the table has no violations and no breaches.
pub fn Table.is_consistent(self) -> Bool {
  claim result == @is_consistent_with(@grading())

  proof clashes_are_inconsistencies(self, @grading(), @bounded_ranges())
  limits.first_clash(@order, @bounded_ranges()) is none
}

// Every pair of cells in which the better input has the more severe grade, whether or not they're
// neighbors. They're sorted by the better cell, and then by the worse one.
pub fn Table.violations(self) -> List<Violation> {
  claim every pair: Violation {
    result.has(pair) == @violates(@grading(), pair.better, pair.worse)
  }

  claim every at in 1..result.size { result[at - 1] < result[at] }

  violations.list(@factors(), @order, @graded_ranges(), @grades.size)
}

// The range of each blank cell, in the order of the cells. Each range supposes that the other
// blanks stay blank, so ask again after you fill one.
pub fn Table.blank_ranges(self) -> List<BlankRange> fails Inconsistent | InBreach {
  claim succeeds == @is_consistent_with(@grading())
  claim if fails Inconsistent(problem) {
    @violates(@grading(), problem.violation.better, problem.violation.worse)
      and problem.description == @explanation_of(problem.violation)
  }

  claim if fails InBreach(problem) {
    @is_sound(@grading())
      and @is_in_breach(@grading(), problem.breach.cell)
      and @has_strictest_bounds(problem.breach)
      and @is_explanation_of(problem.breach, problem.description)
  }

  claim if succeeds {
    result.map(blank => Int(blank.cell))
      == range_list(0, @cells.size).filter(cell => @cells[cell].grade is none)
  }

  claim if succeeds {
    every blank in result { @is_exact(blank) }
  }

  proof clashes_are_violations(self, @grading(), @graded_ranges())
  proof clashes_are_inconsistencies(self, @grading(), @bounded_ranges())
  ranges = limits.tighten(@order, @bounded_ranges()) else {
    if @clash_to_name(@graded_ranges()) is some(violation) {
      fail Inconsistent { violation, description: @explain(violation) }
    }

    breach = @breaches()[0]
    fail InBreach { breach, description: @explain_breach(breach) }
  }

  var blanks = List<BlankRange>()
  for cell, range in ranges {
    invariant blanks.map(blank => Int(blank.cell))
      == range_list(0, cell).filter(at => @cells[at].grade is none)
    invariant every blank in blanks { @is_exact(blank) }

    if @cells[cell].grade is none {
      prove every grade in 0..@grades.size {
        @is_consistent_with(@grading().with_item_at(cell, grade))
          == (range.low <= grade <= range.high)
      } by {
        tight_range_is_exact(self, @bounded_ranges(), cell, range, grade)
      }

      blanks.push(BlankRange { cell, lowest: range.low, highest: range.high })
    }
  }

  blanks
}

// Pins every graded cell to its grade.
fn Table.graded_ranges(self) -> List<Range> {
  claim @pins(@grading(), result)

  @cells.map(cell => range_for(cell.grade, @grades.size))
}

// The same, within each cell's own bounds. A grade that breaks one of those leaves an empty range.
fn Table.bounded_ranges(self) -> List<Range> {
  claim @confines(@grading(), result)

  @cells.map(cell => {
    pinned = range_for(cell.grade, @grades.size)
    Range {
      low: max(pinned.low, cell.floor else 0),
      high: min(pinned.high, cell.ceiling else (@grades.size - 1)),
    }
  })
}

fn range_for(pinned: Size?, grade_count: Size) -> Range {
  Range { low: pinned else 0, high: pinned else (grade_count - 1) }
}
