// Checks that a repair stays quick if one way of changing a grade is far cheaper than the other.
import monotone { Direction, StepCost, Table }
import random
import ./support/large_tables { Layout, grid_layout, is_quick, numerals }

// Each of these has about 500,000 cells.
const shapes: List<List<Size>> = [[500_000], [5, 100_000], [100_000, 5], [700, 700], [80, 80, 80]]

fn main() -> u8 {
  (strip, square) = (grid_layout([5, 200_000]), grid_layout([1000, 1000]))
  var results: List<Bool> = [
    raises_to_typo(strip, 100, StepCost { up: 0, down: 1 }, (990_009, 0)),
    raises_to_typo(strip, 100, StepCost { up: 1, down: 1_000_000 }, (990_009, 49_500_141)),
    raises_to_typo(square, 1000, StepCost { up: 0, down: 1 }, (999_998, 0)),
  ]

  var rng = random.new(1)
  for shape in shapes {
    for cheap_way in [Direction.raise_only, :lower_only] {
      for cheap in [u32(0), 1] {
        results.push(takes_cheap_way(edit rng, grid_layout(shape), cheap_way, cheap))
      }
    }
  }

  if results.has(false) { 1 } else { 0 }
}

// The grades rise evenly, except that the first cell has the most severe one.
fn raises_to_typo(layout: Layout, grade_count: Size, cost: StepCost, totals: (Int, i128)) -> Bool {
  var table = rising_table(layout, grade_count, cost)
  table.set_grade(0, grade_count - 1)
  is_quick("repairing {layout.name} at {cost}", () => {
    repair = table.repair()
    if (repair.changes.size, repair.cost) != totals { panic("expected {totals}") }
    if repair.changes.any(change => change.to != grade_count - 1) { panic("expected only raises") }
  })
}

// One step the dear way costs more than a step the cheap way in every cell, so the repair is the
// one that's held to the cheap way. There are typos in both corners, and a few anywhere.
fn takes_cheap_way(edit rng: random.Rng, layout: Layout, cheap_way: Direction, cheap: u32) -> Bool {
  dear = 1 + cheap * u32(layout.heights.size)
  (up, down) = if cheap_way == :raise_only { (cheap, dear) } else { (dear, cheap) }
  (grade_count, blank_percent) = (10 + rng.below(100), [0, 50][rng.below(2)])
  var table = rising_table(layout, grade_count, StepCost { up, down })
  for cell in 0..table.cells.size {
    if rng.below(100) < blank_percent { table.set_grade(cell, none) }
  }

  for _ in 0..rng.below(4) {
    table.set_grade(rng.below(table.cells.size), rng.below(grade_count))
  }

  table.set_grade(0, grade_count - 1)
  table.set_grade(table.cells.size - 1, 0)

  expected = table.repair(cheap_way).changes
  is_quick("repairing {layout.name} at {up} up and {down} down, {blank_percent}% blank", () => {
    if table.repair().changes != expected { panic("expected just the cheap way to be taken") }
  })
}

fn rising_table(layout: Layout, grade_count: Size, cost: StepCost) -> Table {
  height_count = layout.height_count()
  cells = layout.heights.map(height => "{height * grade_count / height_count}")
  Table.new(layout.axes, numerals(grade_count), cells, cost)
}
