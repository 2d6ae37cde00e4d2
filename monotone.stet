// Finds the places in a graded table where a better input gets a worse outcome, and computes the
// cheapest repair that keeps its locks and bounds.
//
// Cells and grades are numbered from 0. Grade 0 is the mildest, and cells are numbered row by row,
// so the last axis changes fastest. `cell_at` and `grade_named` find those numbers by name, and
// passing a number that's out of range panics, as it does with a list.
//
// This file makes a table, and its parts have the other calls.

pub module

part blanks
part bounds
part consistency
part edits
part lookup
part meaning
part obstacle
part orders
part proofs/blanks
part proofs/bounds
part proofs/monotone
part proofs/repair
part repair

import ./axis as axis_module
import ./core/cheapest { Goal, cell_cost, is_preferred, is_within, total_cost }
import ./core/cut { Numbers }
import ./core/limits { Range, has_no_clash, is_clash, is_tightened }
import ./core/order { Order, leads_on, link_leads, rises_along }
import ./core/product { all_lead, is_product, size_of_all }
import ./core/violations
import ./input_error
import ./names { are_distinct }

pub type Axis = axis_module.Axis
pub type InputError = input_error.InputError
pub type Violation = limits.Violation

// What it costs to move a cell by one grade. A step up makes it more severe.
pub data StepCost { up: u32 = 1, down: u32 = 1 }

// A cell with no grade is blank. `floor` and `ceiling` are the bounds that are set at this cell,
// and those of other cells may bind it too.
pub data Cell {
  grade: Size?,
  is_locked: Bool,
  cost: StepCost,
  floor: Size? = none,
  ceiling: Size? = none,
}

pub type Table {
  pub readonly axes: List<Axis>,
  pub readonly grades: List<Text>,
  pub readonly cells: List<Cell>,
  order: Order,
}
  claim are_grades(@grades)
    and every cell in @cells { cell.grade is not some(grade) or grade < @grades.size }
  claim every cell in @cells { has_valid_bounds(cell, @grades.size) }
  claim @order.size == @cells.size and is_order_of(@axes, @order)
  // Only `unlock` lets a locked cell change. This covers any method that's added later.
  claim every pub method except [unlock] { @keeps_locks_of(old self) }
  claim every pub method except [set_floor, set_ceiling] { @has_bounds_of(old self) }

Table is Equal

// `grades` goes from the mildest to the most severe. `cells` has the name of each cell's grade, row
// by row, or "" for a blank. Every cell starts unlocked, with the same cost and no bounds.
pub fn Table.new(
  take axes: List<Axis>,
  take grades: List<Text>,
  cells: [Text],
  cost: StepCost = StepCost {},
) -> Table fails InputError {
  claim succeeds == (are_grades(old grades) and are_cells_for(old axes, old grades, cells))
  claim if succeeds {
    identical(result.axes, old axes) and result.grades == old grades
  }

  claim if succeeds {
    result.cells.size == cells.size
      and every at, cell in result.cells { is_read_from(cells[at], old grades, cost, cell) }
  }

  if grades.is_empty() { fail :no_grades }
  if grades.has("") { fail :unnamed_grade }
  if names.first_repeat(grades) is some(grade) { fail :repeated_grade(grade) }

  // This comes before the order is built, so that axes alone can't ask for endless memory.
  if cell_count(axes) != cells.size {
    fail :wrong_cell_count(axes.map(axis => axis.levels.size), cells.size)
  }

  numbers = names.positions_of(grades)
  var parsed = List<Cell>()
  for name in cells {
    grade = numbers.get(name)
    if grade is none and name != "" { fail :unknown_grade(name) }
    parsed.push(Cell { grade, is_locked: false, cost })
  }

  order = order_of(axes)
  Table { axes, grades, cells: parsed, order }
}

// Returns none if the count doesn't fit in an Int.
fn cell_count(axes: [Axis]) -> Int? {
  claim if result is some(count) { count == size_of(axes) } else { size_of(axes) > Int.max_value() }

  var count = 1
  for axis in axes { count = try count.checked_mul(axis.levels.size) }

  count
}
