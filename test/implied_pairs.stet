// Checks that pairs which follow from the others cost a repair next to no time or memory.
import monotone { Axis, Repair, Table }
import ./support/large_tables { is_quick, numerals, paired_axis }

const side = 300

// Each table here needs about 40 MB with just the pairs that don't follow from the others.
const memory_allowed = 120_000_000

fn main() -> u8 {
  results: List<Bool> = [repairs_with_every_pair()]
  if results.has(false) { 1 } else { 0 }
}

fn repairs_with_every_pair() -> Bool {
  expected = repair_of(axis_where((a, b) => b == a + 1), 1000)
  if expected.cost != 22_530_269 { panic("expected a cost of 22,530,269") }
  repairs_alike("every pair", axis_where((a, b) => a < b), 1000, expected)
}

fn repairs_alike(name: Str, axis: Axis, grade_count: Size, expected: Repair) -> Bool {
  is_quick("repairing with {name}", () => {
    repair = repair_of(axis, grade_count)
    if repair.changes != expected.changes or repair.cost != expected.cost {
      panic("expected the same repair")
    }
  }, memory: memory_allowed)
}

// Repairs a scrambled table that has this axis twice.
fn repair_of(axis: Axis, grade_count: Size) -> Repair {
  cells = List.filled_by(side * side, cell => {
    (row, column) = (cell / side, cell % side)
    "{(31 * row * row + 17 * column * column + 7 * row * column) % grade_count}"
  })

  Table.new([axis, axis], numerals(grade_count), cells).repair()
}

fn axis_where(is_paired: fn(Int, Int) -> Bool) -> Axis {
  var pairs = List<(Int, Int)>()
  for a in 0..side {
    for b in a + 1..side {
      if is_paired(a, b) { pairs.push((a, b)) }
    }
  }

  paired_axis(side, pairs)
}
