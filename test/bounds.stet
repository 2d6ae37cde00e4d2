// Bounds every cell of a 300 by 300 table, lists its breaches and repairs it, in a few seconds.
import monotone { Axis, Direction, Table }
import random
import tasks

const side = 300

// Each run needs a second or less. Only CPU time counts, so a busy machine is fine.
const time_allowed = 5s

fn main() -> u8 {
  for grade_count in [5, 2 * side] {
    for direction in Direction.all {
      limits = tasks.Limits { cpu: :total(time_allowed) }
      tasks.isolated(
        limits: limits,
        () => run(grade_count, direction),
      ) catch tasks.StopReport(report) {
        Log.line("{grade_count} grades, {direction}: {report}")
        return 1
      }
    }
  }

  0
}

fn run(grade_count: Size, direction: Direction) {
  var rng = random.new(1), breach_count = 0
  axes = [Axis.ordered("row", numerals(side)), Axis.ordered("column", numerals(side))]
  var table = Table.new(axes, numerals(grade_count), List.filled(side * side, ""))
  for cell in 0..side * side {
    // The bounds rise along both axes, so each cell's own are the strictest that bind it.
    middle = (cell / side + cell % side) * grade_count / (2 * side)
    floor = max(middle - grade_count / 4, 0)
    ceiling = min(middle + grade_count / 4, grade_count - 1)
    table.set_floor(cell, floor)
    table.set_ceiling(cell, ceiling)

    // The grades are random, but a repair in this direction has to exist.
    grade = match direction {
      :either_way => rng.below(grade_count)
      :raise_only => rng.below(ceiling + 1)
      :lower_only => floor + rng.below(grade_count - floor)
    }

    table.set_grade(cell, grade)
    if grade < floor or grade > ceiling { breach_count += 1 }
  }

  sentences = table.breaches().map(breach => table.explain_breach(breach))
  if sentences.size != breach_count { panic("expected every breach to be listed") }

  repaired = table.repair(direction).table
  if not repaired.is_consistent() { panic("expected a consistent table") }
  if repaired.breaches() != [] { panic("expected no breach to be left") }
}

fn numerals(count: Size) -> List<Text> { List.filled_by(count, number => "{number}") }
