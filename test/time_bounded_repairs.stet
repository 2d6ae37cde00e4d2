// Bounds every cell of a 300 by 300 table, lists its breaches and repairs it, in a few seconds.
import monotone { Direction, Table }
import random
import ./support/large_tables { is_quick, numbered_axis, numerals }

const side = 300

// Each run needs a second or less.
const time_allowed = 5s

fn main() -> u8 {
  var results = List<Bool>()
  for grade_count in [5, 2 * side] {
    for direction in Direction.all {
      what = "{grade_count} grades, {direction}"
      results.push(is_quick(what, () => run(grade_count, direction), time: time_allowed))
    }
  }

  if results.has(false) { 1 } else { 0 }
}

fn run(grade_count: Size, direction: Direction) {
  var rng = random.new(1), breach_count = 0
  axes = [numbered_axis(side), numbered_axis(side)]
  var table = Table.new(axes, numerals(grade_count), List.filled(side * side, ""))
  for cell in 0..side * side {
    // The bounds rise along both axes, so each cell's own are the strictest that bind it.
    middle = (cell / side + cell % side) * grade_count / (2 * side)
    floor = max(middle - grade_count / 4, 0)
    ceiling = min(middle + grade_count / 4, grade_count - 1)
    table.set_floor(cell, floor)
    table.set_ceiling(cell, ceiling)

    // The grades are random, but a repair in this direction has to exist.
    grade = match direction {
      :either_way => rng.below(grade_count)
      :raise_only => rng.below(ceiling + 1)
      :lower_only => floor + rng.below(grade_count - floor)
    }

    table.set_grade(cell, grade)
    if grade < floor or grade > ceiling { breach_count += 1 }
  }

  sentences = table.breaches().map(breach => table.explain_breach(breach))
  if sentences.size != breach_count { panic("expected every breach to be listed") }

  repaired = table.repair(direction).table
  if not repaired.is_consistent() { panic("expected a consistent table") }
  if repaired.breaches() != [] { panic("expected no breach to be left") }
}
