// Times the package on large tables of several shapes. Its argument is the side of a square table,
// and the other shapes have about as many cells.
import monotone { StepCost, Table }
import random
import /test/support/large_tables { Layout, grid_layout, numerals }

type Damage = corner_typos | local_noise | all_random | upside_down

fn main() {
  side = if Env.args() is [arg] { arg.to_int() else panic("the side is a number") } else { 100 }
  for axis_count in [1, 2, 3, 6] {
    layout = grid_layout(sides(side * side, axis_count))
    for grade_count in [5, 1000] {
      for damage in Damage.all { time(layout, grade_count, damage) }
    }
  }
}

// The shape of a cube with at most that many cells.
fn sides(cell_count: Int, axis_count: Int) -> List<Size> {
  var side = 1
  while (side + 1).pow(axis_count) <= cell_count { side += 1 }
  List.filled(axis_count, Size(side))
}

fn time(layout: Layout, grade_count: Int, damage: Damage) {
  table = damaged_table(layout, grade_count, damage)
  start = Clock.monotonic()
  changes = table.repair().changes.size
  repaired = Clock.monotonic()
  var line = "{layout.name}, {grade_count} grades, {damage}: {changes} changes in {(repaired - start).ms()} ms"

  // The other kinds of damage have too many violations to list.
  if damage is :corner_typos | :local_noise {
    count = table.violations().size
    line.add(", {count} violations in {(Clock.monotonic() - repaired).ms()} ms")
  }

  Console.print(line)
  _ = Stdout.flush()
}

fn damaged_table(layout: Layout, grade_count: Int, damage: Damage) -> Table {
  (top, peak, last) = (grade_count - 1, layout.height_count() - 1, layout.heights.size - 1)
  var rng = random.new(1), cells = List<Text>()
  for cell, height in layout.heights {
    sound = height * grade_count / (peak + 1)
    grade = match damage {
      :corner_typos => if cell == 0 or cell == last { top - sound } else { sound }
      :local_noise => (height + rng.below(3) - 1).clamp(0, peak) * grade_count / (peak + 1)
      :all_random => rng.below(grade_count)
      :upside_down => top - sound
    }

    cells.push("{grade}")
  }

  var table = Table.new(layout.axes, numerals(grade_count), cells)
  for cell in 0..cells.size {
    table.set_cost(cell, StepCost { up: u32(1 + rng.below(100)), down: u32(1 + rng.below(100)) })
  }

  table
}
