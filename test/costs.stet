// Checks that a repair stays quick if one way of changing a grade is far cheaper than the other.
import monotone { StepCost, Table }
import ./support/large_tables { Layout, grid_layout, is_quick, numerals }

fn main() -> u8 {
  (strip, square) = (grid_layout([5, 200_000]), grid_layout([1000, 1000]))
  var results: List<Bool> = [
    raises_to_typo(strip, 100, StepCost { up: 0, down: 1 }, (990_009, 0)),
    raises_to_typo(strip, 100, StepCost { up: 1, down: 1_000_000 }, (990_009, 49_500_141)),
    raises_to_typo(square, 1000, StepCost { up: 0, down: 1 }, (999_998, 0)),
  ]

  if results.has(false) { 1 } else { 0 }
}

// The grades rise evenly, except that the first cell has the most severe one.
fn raises_to_typo(layout: Layout, grade_count: Size, cost: StepCost, totals: (Int, i128)) -> Bool {
  var table = rising_table(layout, grade_count, cost)
  table.set_grade(0, grade_count - 1)
  is_quick("repairing {layout.name} at {cost}", () => {
    repair = table.repair()
    if (repair.changes.size, repair.cost) != totals { panic("expected {totals}") }
    if repair.changes.any(change => change.to != grade_count - 1) { panic("expected only raises") }
  })
}

fn rising_table(layout: Layout, grade_count: Size, cost: StepCost) -> Table {
  height_count = layout.height_count()
  cells = layout.heights.map(height => "{height * grade_count / height_count}")
  Table.new(layout.axes, numerals(grade_count), cells, cost)
}
