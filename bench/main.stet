// Times the package on large tables of several shapes. Its argument is the side of a square table,
// and the other shapes have about as many cells.
import monotone { Axis, StepCost, Table }
import random

type Damage = corner_typos | local_noise | all_random | upside_down

fn main() {
  side = if Env.args() is [arg] { arg.to_int() else panic("the side is a number") } else { 100 }
  for axis_count in [1, 2, 3, 6] {
    shape = sides(side * side, axis_count)
    for grade_count in [5, 1000] {
      for damage in Damage.all { time(shape, grade_count, damage) }
    }
  }
}

// The shape of a cube with at most that many cells.
fn sides(cell_count: Int, axis_count: Int) -> List<Int> {
  var side = 1
  while (side + 1).pow(axis_count) <= cell_count { side += 1 }
  List.filled(axis_count, side)
}

fn time(shape: [Int], grade_count: Int, damage: Damage) {
  table = damaged_table(shape, grade_count, damage)
  start = Clock.monotonic()
  changes = table.repair().changes.size
  repaired = Clock.monotonic()
  var line =
    "{shape}, {grade_count} grades, {damage}: {changes} changes in {(repaired - start).ms()} ms"

  // The other kinds of damage have too many violations to list.
  if damage is :corner_typos | :local_noise {
    count = table.violations().size
    line.add(", {count} violations in {(Clock.monotonic() - repaired).ms()} ms")
  }

  Console.print(line)
  _ = Stdout.flush()
}

fn damaged_table(shape: [Int], grade_count: Int, damage: Damage) -> Table {
  var rng = random.new(1), slope: List<Int> = [0]
  for size in shape {
    slope = slope.flat_map(height => List.filled_by(size, level => height + level))
  }

  top = grade_count - 1
  peak = slope[slope.size - 1]
  var cells = List<Text>()
  for cell, height in slope {
    sound = height * grade_count / (peak + 1)
    grade = match damage {
      :corner_typos => if cell == 0 or cell == slope.size - 1 { top - sound } else { sound }
      :local_noise => (height + rng.below(3) - 1).clamp(0, peak) * grade_count / (peak + 1)
      :all_random => rng.below(grade_count)
      :upside_down => top - sound
    }

    cells.push("{grade}")
  }

  axes = shape.map(size => Axis.ordered("axis", numerals(size)))
  var table = Table.new(axes, numerals(grade_count), cells)
  for cell in 0..cells.size {
    table.set_cost(cell, StepCost { up: u32(1 + rng.below(100)), down: u32(1 + rng.below(100)) })
  }

  table
}

fn numerals(count: Int) -> List<Text> { List.filled_by(count, number => "{number}") }
