import monotone {
  Axis, BlankRange, Change, Demand, Direction, Obstacle, StepCost, Table, Violation,
}
import ./examples {
  drawn, grid, hazards, high, low, medium, numbered, numbered_axis, risk_matrix, row,
}
import ./model { each_random_model }

test "one stray cell is changed, and not the many that it contradicts" {
  repair = grid("hll/llm/lmh").repair()
  expect repair.table == grid("lll/llm/lmh")
  expect repair.changes == [Change { cell: 0, from: 2, to: 0 }] and repair.cost == 2
}

test "the costs decide which way a repair goes" {
  expect grid("hl", StepCost { up: 2, down: 3 }).repair().changes
    == [Change { cell: 1, from: 0, to: 2 }]
  expect grid("hl", StepCost { up: 3, down: 2 }).repair().changes
    == [Change { cell: 0, from: 2, to: 0 }]

  var table = grid("mll")
  table.set_cost(0, StepCost { down: 3 })
  expect table.repair().changes.map(change => change.cell) == [1, 2]
}

test "a tie goes to the fewest steps, and then to the more severe grades" {
  expect grid("mll", StepCost { up: 1, down: 2 }).repair().changes
    == [Change { cell: 0, from: 1, to: 0 }]
  expect grid("hl").repair().table == grid("hh")
}

test "the other cells give way to a locked one" {
  expect grid("Hll").repair().table == grid("Hhh")
  expect grid("hMl").repair().table == grid("mMm")
}

test "blanks stay blank, and don't hide what's on either side" {
  expect grid("m./.L").repair().table == grid("l./.L")
  expect grid("..").repair().table == grid("..")
}

test "a consistent table comes back untouched, even if changes are free" {
  table = grid("l.m/lMh", StepCost { up: each(0, 1), down: each(0, 1) })
  repair = table.repair()
  expect repair.table == table and repair.changes == [] and repair.cost == 0
}

test "two locked cells that contradict each other are the obstacle" {
  expect grid("Hl./lmM").repair() fails Obstacle {
    violation: Violation { better: 0, worse: 5 },
    at_least: Demand { kind: :lock, grade: high },
    at_most: Demand { kind: :lock, grade: medium },
    description: "r0/c0 (high) is a better input than r1/c2 (medium)",
  }
}

test "locked cells that can't be compared are no obstacle" {
  expect grid("hH/Ll").repair().table == grid("lH/Lh")
}

test "a repair meets a floor, and keeps it" {
  var table = risk_matrix("llm/lmm"), expected = risk_matrix("llh/lmh")
  table.set_floor(2, high)
  expected.set_floor(2, high)
  expect not table.is_consistent()

  repair = table.repair()
  expect repair.table == expected and repair.cost == 2
  again = repair.table.repair()
  expect again.table == expected and again.changes == [] and again.cost == 0
}

test "a floor rules out the cheapest repair until it's cleared" {
  var table = row("hll")
  expect table.repair().table == row("lll") and table.repair().cost == 2
  table.set_floor(0, medium)
  expect table.repair().table.cells.all(cell => cell.grade == medium) and table.repair().cost == 3
  table.set_floor(0, none)
  expect table.repair().table == row("lll")
}

test "a blank's floor raises the cells after it, and leaves it a grade" {
  var table = row("l.l")
  table.set_floor(1, medium)
  repair = table.repair()
  expect repair.changes == [Change { cell: 2, from: 0, to: 1 }] and repair.cost == 1
  expect repair.table.blank_ranges().map(blank => (blank.cell, blank.lowest, blank.highest))
    == [(1, medium, medium)]
}

test "a floor raises no cell that can't be compared" {
  var table = hazards("lll")
  table.set_floor(1, high)
  expect table.repair().changes == [Change { cell: 1, from: 0, to: 2 }] and table.repair().cost == 2
}

test "a repair on one side of a diamond leaves a blank on the other its whole range" {
  pairs: List<(Text, Text)> = [("a", "b"), ("a", "c"), ("b", "d"), ("c", "d")]
  table = drawn([Axis.partly_ordered("level", ["a", "b", "c", "d"], pairs)], "lh.m")
  expect table.violations() == [Violation { better: 1, worse: 3 }]

  repair = table.repair()
  expect repair.changes == [Change { cell: 3, from: medium, to: high }] and repair.cost == 1
  expect repair.table.blank_ranges() == [BlankRange { cell: 2, lowest: low, highest: high }]
}

test "the largest costs add up exactly" {
  most = u32.max_value()
  cells: List<Text> = List.filled_by(10, cell => if cell < 4 { "g999" } else { "g0" })
  table = Table.new([numbered_axis("a", 10)], numbered("g", 1000), cells, StepCost {
    up: most,
    down: most,
  })

  expect table.repair().cost == i128(most) * 4 * 999
}

test "the repair is the best of all that the model can list" (seed: u64) {
  (max_cells, max_grades) = each((9, 3), (6, 5), (3, 18))
  model = each_random_model(seed, max_cells, max_grades)
  direction = each(Direction.all)
  rivals = model.all_repairs(direction)
  repair = model.table.repair(direction) catch obstacle {
    expect rivals.is_empty() and model.is_obstacle(obstacle, direction)
    return
  }

  grades = repair.table.cells.map(cell => cell.grade)
  price = model.price(grades)
  expect rivals.has(grades) and repair.cost == price.0
  for rival in rivals {
    expect price <= model.price(rival)
    if price == model.price(rival) {
      expect every cell in 0..grades.size { (grades[cell] else 0) >= (rival[cell] else 0) }
    }
  }

  var replayed = model.table
  for change in repair.changes {
    expect replayed.cells[change.cell].grade == change.from and change.to != change.from
    replayed.set_grade(change.cell, change.to)
  }

  expect replayed == repair.table
}
