// Runs tables of 250,000 cells through each call. A method that's quadratic in the number of cells
// would take minutes.
import monotone { StepCost, Table }
import ./support/large_tables { numbered_axis, numerals, paired_axis }

const side = 500

fn check(is_right: Bool, what: Str) {
  if not is_right { panic("expected {what}") }
}

fn main() {
  check_square()
  check_hourglass()
  check_ties()
}

fn check_square() {
  // The grade is the row plus the column, so the table starts out consistent.
  axes = [numbered_axis(side), numbered_axis(side)]
  cells = List.filled_by(side * side, cell => "{cell / side + cell % side}")
  sound = Table.new(axes, numerals(2 * side - 1), cells)
  check(sound.repair().table == sound, "the consistent table to be untouched")

  // Swap the grades of the best and worst corners, and blank a cell in the middle.
  (last, top, middle) = (side * side - 1, 2 * side - 2, 100 * side + 100)
  var table = sound
  table.set_grade(0, top)
  table.set_grade(last, 0)
  table.set_grade(middle, none)

  // Each corner contradicts the other, and every graded cell between them.
  check(table.violations().size == 1 + 2 * (side * side - 3), "every violation to be listed")

  repair = table.repair()
  check(repair.changes.map(change => change.cell) == [0, last], "only the corners to change")
  check(repair.cost == 2 * (top - 1), "each corner to move to its neighbors' grade")

  blanks = repair.table.blank_ranges().map(blank => (blank.cell, blank.lowest, blank.highest))
  check(blanks == [(middle, 199, 201)], "the blank to lie between its neighbors")

  // A lock on the worst corner drags every other cell down to the mildest grade.
  table.lock(last)
  check(table.repair().changes.size == side * side - 2, "every other graded cell to change")
}

// Half of the levels come before level 0 and the rest after it, so all flow passes through it.
fn check_hourglass() {
  var pairs = List<(Int, Int)>(), cells: List<Text> = [""]
  for level in 1..side * side {
    is_before = level % 2 == 0
    pairs.push(if is_before { (level, 0) } else { (0, level) })
    cells.push(if is_before { "high" } else { "low" })
  }

  table = Table.new([paired_axis(side * side, pairs)], ["low", "high"], cells)
  check(table.repair().cost == side * side / 2 - 1, "the smaller half to change")
}

// In row r, the left half has grade r + side and the right half has grade r. At the largest cost
// each way, every grade between those is as cheap for the row, and takes as many steps.
fn check_ties() {
  axes = [numbered_axis(side), numbered_axis(side)]
  cells = List.filled_by(side * side, cell => {
    "{cell / side + if cell % side < side / 2 { side } else { 0 }}"
  })

  most = u32.max_value()
  repair = Table.new(axes, numerals(2 * side), cells, StepCost { up: most, down: most }).repair()
  check(repair.cost == i128(most) * side * (side * side / 2), "half of the cells to move")
  for at, cell in repair.table.cells {
    check(cell.grade == at / side + side, "each row to take its most severe grade")
  }
}
