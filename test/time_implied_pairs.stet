// Checks that pairs which follow from the others cost a repair next to no time or memory.
import monotone { Axis, Repair, Table }
import random
import ./support/large_tables { is_quick, numerals, paired_axis }

const side = 300

// Each table here needs up to 70 MB with just the pairs that don't follow from the others.
const memory_allowed = 120_000_000

type Shape = chain | tiers | grid | strands

// Whether level `b` is directly after `a`.
fn Shape.is_next(self, a: Int, b: Int) -> Bool {
  match self {
    :chain => b == a + 1
    :tiers => b / 2 == a / 2 + 1
    :grid => b == a + 15 or (b == a + 1 and b % 15 > 0)
    :strands => b == a + 3 or (a == 0 and b < 3)
  }
}

// Which of the pairs that follow from the others are listed. If it's just those whose levels are an
// odd number apart, a chain has no pair that follows from only two others.
type Extras = every_one | odd | random_fifth

fn main() -> u8 {
  var results: List<Bool> = [repairs_with_every_pair()], rng = random.new(1)
  for shape in Shape.all {
    expected = repair_of(axis_where((a, b) => shape.is_next(a, b)), 5)
    leads = closure_of(shape)
    for extras in Extras.all {
      axis = axis_where(
        (a, b) => shape.is_next(a, b)
          or (leads[a][b] and match extras {
            :every_one => true
            :odd => (b - a) % 2 == 1
            :random_fifth => rng.below(5) == 0
          })
      )

      results.push(repairs_alike("extra pairs ({extras}) in {shape}", axis, 5, expected))
    }
  }

  if results.has(false) { 1 } else { 0 }
}

fn repairs_with_every_pair() -> Bool {
  expected = repair_of(axis_where((a, b) => b == a + 1), 1000)
  if expected.cost != 22_530_269 { panic("expected a cost of 22,530,269") }
  repairs_alike("every pair", axis_where((a, b) => a < b), 1000, expected)
}

fn repairs_alike(name: Str, axis: Axis, grade_count: Size, expected: Repair) -> Bool {
  is_quick("repairing with {name}", () => {
    repair = repair_of(axis, grade_count)
    if repair.changes != expected.changes or repair.cost != expected.cost {
      panic("expected the same repair")
    }
  }, memory: memory_allowed)
}

// Repairs a scrambled table that has this axis twice.
fn repair_of(axis: Axis, grade_count: Size) -> Repair {
  cells = List.filled_by(side * side, cell => {
    (row, column) = (cell / side, cell % side)
    "{(31 * row * row + 17 * column * column + 7 * row * column) % grade_count}"
  })

  Table.new([axis, axis], numerals(grade_count), cells).repair()
}

fn axis_where(is_paired: fn(Int, Int) -> Bool) -> Axis {
  var pairs = List<(Int, Int)>()
  for a in 0..side {
    for b in a + 1..side {
      if is_paired(a, b) { pairs.push((a, b)) }
    }
  }

  paired_axis(side, pairs)
}

// Whether each level comes before each other one, or is the same.
fn closure_of(shape: Shape) -> List<List<Bool>> {
  var leads = List.filled_by(side, a => List.filled_by(side, b => a == b))
  for a in reverse 0..side {
    for next in a + 1..side {
      if shape.is_next(a, next) {
        leads[a] = List.filled_by(side, b => leads[a][b] or leads[next][b])
      }
    }
  }

  leads
}
