// Checks that listing the violations stays quick if nearly all of a large table is blank.
import monotone { Table, Violation }
import random
import ./support/large_tables { grid_layout, is_quick, numbered_axis, numerals, paired_axis }

const side = 1000

// Each of these has about a million cells.
const shapes: List<List<Size>> = [
  [1_000_000],
  [5, 200_000],
  [200_000, 5],
  [side, side],
  [100, 100, 100],
  [32, 32, 32, 32],
]

fn main() -> u8 {
  var results: List<Bool> = [
    lists_square("the first and last rows", 500_500, (row, _) => row == 0 or row == side - 1),
    lists_square("the diagonal", 250_000, (row, column) => row == column),
  ]

  var rng = random.new(1)
  for shape in shapes {
    results.push(lists_scattered(edit rng, shape, graded_count: 2_000, slip: 100))
    results.push(lists_scattered(edit rng, shape, graded_count: 10_000, slip: 10))
  }

  if results.has(false) { 1 } else { 0 }
}

// The graded cells are high in the first half of the rows, and low in the second.
fn lists_square(name: Str, count: Size, is_graded: fn(Int, Int) -> Bool) -> Bool {
  cells: List<Text> = List.filled_by(side * side, cell => {
    (row, column) = (cell / side, cell % side)
    if not is_graded(row, column) { "" } else if row < side / 2 { "high" } else { "low" }
  })

  table = Table.new([numbered_axis(side), numbered_axis(side)], ["low", "high"], cells)
  is_quick("listing {name}", () => {
    if table.violations().size != count { panic("expected {count} violations") }
  })
}

// Grades some random cells, each within `slip` of a hundred grades that rise along every axis. Half
// of the axes are given by their pairs. The answer is compared with a test of each two graded
// cells.
fn lists_scattered(edit rng: random.Rng, shape: List<Size>, graded_count: Size, slip: Int) -> Bool {
  layout = grid_layout(shape)
  axes = shape.map(size => {
    if rng.below(2) == 0 { return numbered_axis(size) }
    paired_axis(size, List.filled_by(size - 1, level => (Int(level), level + 1)))
  })

  var table = Table.new(axes, numerals(100 + slip), List.filled(layout.heights.size, ""))
  height_count = layout.height_count()
  for _ in 0..graded_count {
    cell = rng.below(table.cells.size)
    table.set_grade(cell, layout.heights[cell] * 100 / height_count + rng.below(slip))
  }

  expected = violations_by_pairs(table, shape)
  is_quick("listing {shape} with {graded_count} graded cells", () => {
    if table.violations() != expected { panic("expected the pairs that a test of each finds") }
  })
}

fn violations_by_pairs(table: Table, shape: [Size]) -> List<Violation> {
  var graded = List<(Size, Size)>(), found = List<Violation>()
  for at, cell in table.cells {
    if cell.grade is some(grade) { graded.push((at, grade)) }
  }

  for at, (better, first) in graded {
    for (worse, second) in graded[at..] {
      if first > second and is_no_worse(shape, better, worse) {
        found.push(Violation { better, worse })
      }
    }
  }

  found
}

fn is_no_worse(shape: [Size], a: Size, b: Size) -> Bool {
  var stride = 1
  for size in reverse shape {
    if a / stride % size > b / stride % size { return false }
    stride *= size
  }

  true
}
