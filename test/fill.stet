// Fills 300 by 300 tables that are nearly all blank, each in under a second.
import monotone { Axis, Table }
import tasks

const side = 300

// Only CPU time counts, so a busy machine is fine.
const time_allowed = 1s

fn main() -> u8 {
  for grade_count in [5, 2 * side] {
    table = sparse_table(grade_count)
    for wanted in [0, grade_count / 2, grade_count - 1] {
      limits = tasks.Limits { cpu: :total(time_allowed) }
      draft = tasks.isolated(
        limits: limits,
        () => table.fill_blanks(wanted),
      ) catch tasks.StopReport(report) {
        Log.line("{grade_count} grades, filled with {wanted}: {report}")
        return 1
      }

      if draft.filled.size != side * side - side / 10 { panic("expected every blank to be listed") }
      if draft.table.cells.any(cell => cell.grade is none) { panic("expected no blank to be left") }
      if not draft.table.is_consistent() { panic("expected a consistent table") }
    }
  }

  0
}

// Each tenth cell of the diagonal has a grade, and the cells halfway between those have bounds.
fn sparse_table(grade_count: Size) -> Table {
  axes = [Axis.ordered("row", numerals(side)), Axis.ordered("column", numerals(side))]
  var table = Table.new(axes, numerals(grade_count), List.filled(side * side, ""))
  for level in 0..side by 5 {
    (cell, grade) = (level * side + level, level * grade_count / side)
    if level % 10 == 0 {
      table.set_grade(cell, grade)
    } else {
      table.set_floor(cell, grade)
      table.set_ceiling(cell, grade)
    }
  }

  table
}

fn numerals(count: Size) -> List<Text> { List.filled_by(count, number => "{number}") }
