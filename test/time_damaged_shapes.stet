// Checks that repairs and listings stay quick on large tables of many shapes and kinds of damage.
import monotone { Table, Violation }
import random
import ./support/large_tables {
  Layout, grid_layout, is_quick, numbered_axis, numerals, paired_axis,
}

// Each of these has about 160,000 cells.
const shapes: List<List<Size>> = [
  [160_000],
  [32_000, 5],
  [5, 32_000],
  [3, 18_000, 3],
  [400, 400],
  [54, 54, 54],
]

type Damage = upside_down | sawtooth | all_random

fn main() -> u8 {
  var results: List<Bool> = [repairs_upside_down_strip(), lists_typo_among_slips()]
  for layout in shapes.map(grid_layout) + [tree_layout(160_000)] {
    for blank_percent in [0, 50] {
      for damage in Damage.all { results.push(repairs(layout, damage, blank_percent)) }
      for grade_count in [3, layout.height_count()] {
        results.push(lists_violations(layout, grade_count, blank_percent))
      }
    }
  }

  if results.has(false) { 1 } else { 0 }
}

// The grades were listed the wrong way round, so they fall along both axes.
fn repairs_upside_down_strip() -> Bool {
  (rows, columns) = (32_000, 5)
  cells: List<Text> = List.filled_by(rows * columns, cell => {
    if cell / columns + cell % columns < rows / 2 { "high" } else { "low" }
  })

  table = Table.new([numbered_axis(rows), numbered_axis(columns)], ["low", "high"], cells)
  is_quick("repairing an upside-down strip", () => {
    if table.repair().cost != 79_990 { panic("expected just the high cells to change") }
  })
}

// The grade is the row plus the column, but each third cell of each second row is 2 too severe,
// which puts it above its two neighbors. The worst corner has a typo.
fn lists_typo_among_slips() -> Bool {
  side = 600
  cells = List.filled_by(side * side, cell => {
    (row, column) = (cell / side, cell % side)
    "{row + column + if row % 2 == 0 and column % 3 == 0 { 2 } else { 0 }}"
  })

  var table = Table.new([numbered_axis(side), numbered_axis(side)], numerals(2 * side), cells)
  table.set_grade(side * side - 1, 0)
  is_quick("listing a typo among slips", () => {
    if table.violations().size != (side * side - 1) + 2 * (side * side / 6) {
      panic("expected every cell to contradict the typo, and each slip its neighbors")
    }
  })
}

// With two grades a repair is a single cut, and more grades only repeat that.
fn repairs(layout: Layout, damage: Damage, blank_percent: Int) -> Bool {
  var rng = random.new(1)
  height_count = layout.height_count()
  cells: List<Text> = layout.heights.map(height => {
    is_high = match damage {
      :upside_down => height * 2 < height_count
      :sawtooth => height * 6 / height_count % 2 == 0
      :all_random => rng.below(2) == 0
    }

    if rng.below(100) < blank_percent { "" } else if is_high { "high" } else { "low" }
  })

  table = Table.new(layout.axes, ["low", "high"], cells)
  is_quick("repairing {layout.name}, {damage}, {blank_percent}% blank", () => {
    if not table.repair().table.is_consistent() { panic("expected a consistent table") }
  })
}

// Small slips all over and a few typos make only a few violations for each cell.
fn lists_violations(layout: Layout, grade_count: Size, blank_percent: Int) -> Bool {
  var rng = random.new(1)
  height_count = layout.height_count()
  var cells: List<Text> = layout.heights.map(height => {
    slipped = (height + rng.below(3) - 1).clamp(0, height_count - 1)
    if rng.below(100) < blank_percent { "" } else { "{slipped * grade_count / height_count}" }
  })

  for _ in 0..3 { cells[rng.below(cells.size)] = "{rng.below(grade_count)}" }
  cells[0] = "{grade_count - 1}"
  cells[cells.size - 1] = "0"

  table = Table.new(layout.axes, numerals(grade_count), cells)
  is_quick("listing {layout.name}, {grade_count} grades, {blank_percent}% blank", () => {
    if not table.violations().has(Violation { better: 0, worse: cells.size - 1 }) {
      panic("expected the corners to contradict each other")
    }
  })
}

// One partly ordered axis, on which each level comes just before one of the next four.
fn tree_layout(size: Size) -> Layout {
  var rng = random.new(1)
  pairs = List.filled_by(size - 1, at => (Int(at), min(at + 1 + rng.below(4), size - 1)))
  axis = paired_axis(size, pairs)
  Layout { name: "a tree", axes: [axis], heights: List.filled_by(size, level => level) }
}
