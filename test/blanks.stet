// Checks that listing the violations stays quick if nearly all of a large table is blank.
import monotone { Table }
import ./support/large_tables { is_quick, numbered_axis }

const side = 1000

fn main() -> u8 {
  results: List<Bool> = [
    lists_square("the first and last rows", 500_500, (row, _) => row == 0 or row == side - 1),
    lists_square("the diagonal", 250_000, (row, column) => row == column),
  ]

  if results.has(false) { 1 } else { 0 }
}

// The graded cells are high in the first half of the rows, and low in the second.
fn lists_square(name: Str, count: Size, is_graded: fn(Int, Int) -> Bool) -> Bool {
  cells: List<Text> = List.filled_by(side * side, cell => {
    (row, column) = (cell / side, cell % side)
    if not is_graded(row, column) { "" } else if row < side / 2 { "high" } else { "low" }
  })

  table = Table.new([numbered_axis(side), numbered_axis(side)], ["low", "high"], cells)
  is_quick("listing {name}", () => {
    if table.violations().size != count { panic("expected {count} violations") }
  })
}
