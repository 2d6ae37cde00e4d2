// Fills 300 by 300 tables that are nearly all blank, each in under a second.
import monotone { Table }
import ./support/large_tables { is_quick, numbered_axis, numerals }

const side = 300

// Each fill needs a few hundredths of a second.
const time_allowed = 1s

fn main() -> u8 {
  var results = List<Bool>()
  for grade_count in [5, 2 * side] {
    table = sparse_table(grade_count)
    for wanted in [0, grade_count / 2, grade_count - 1] {
      what = "{grade_count} grades, filled with {wanted}"
      results.push(is_quick(what, () => run(table, wanted), time: time_allowed))
    }
  }

  if results.has(false) { 1 } else { 0 }
}

fn run(table: Table, wanted: Size) {
  draft = table.fill_blanks(wanted)
  if draft.filled.size != side * side - side / 10 { panic("expected every blank to be listed") }
  if draft.table.cells.any(cell => cell.grade is none) { panic("expected no blank to be left") }
  if not draft.table.is_consistent() { panic("expected a consistent table") }
}

// Each tenth cell of the diagonal has a grade, and the cells halfway between those have bounds.
fn sparse_table(grade_count: Size) -> Table {
  axes = [numbered_axis(side), numbered_axis(side)]
  var table = Table.new(axes, numerals(grade_count), List.filled(side * side, ""))
  for level in 0..side by 5 {
    (cell, grade) = (level * side + level, level * grade_count / side)
    if level % 10 == 0 {
      table.set_grade(cell, grade)
    } else {
      table.set_floor(cell, grade)
      table.set_ceiling(cell, grade)
    }
  }

  table
}
