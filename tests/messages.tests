import monotone { Axis, Demand, InBreach, Inconsistent, InputError, Obstacle, Table, Violation }
import ./examples { grid, numbered_axis }
import ./model { random_model }

fn shown(error: InputError) -> Text { "{error}" }

test "an axis's errors name the axis" {
  expect shown(:no_levels("site")) == `the axis "site" has no levels`
  expect shown(:repeated_level("site", "lab")) == `the axis "site" has the level "lab" twice`
  expect shown(:unknown_level("site", "moon")) == `the axis "site" has no level "moon"`
  expect shown(:circular_order("site", ["lab", "rig"]))
    == `the order of the axis "site" goes in a circle: lab, rig`
}

test "a table's errors say what's wrong" {
  expect shown(:no_grades) == "the table has no grades"
  expect shown(:unnamed_grade) == "a grade needs a name, since an empty one means a blank cell"
  expect shown(:repeated_grade("low")) == `the grade "low" is listed twice`
  expect shown(:unknown_grade("lo")) == `there's no grade "lo"`
  expect shown(:wrong_cell_count([2, 3], 1)) == "a table of shape [2, 3] can't have 1 cell"
  expect shown(:wrong_level_count(2, 3)) == "a cell of this table has 2 levels, and not 3"
  expect shown(:locked_cell("rare (low)")) == "the cell rare (low) is locked"
  expect shown(:floor_above_ceiling("rare (low)", "high", "medium"))
    == "the cell rare (low) can't have the floor high above the ceiling medium"
}

test "an inconsistent table's failure names both cells" {
  _ = grid("h.l").blank_ranges() catch Inconsistent(problem) {
    expect "{problem}"
      == "the table is inconsistent: r0/c0 (high) is a better input than r0/c2 (low)"
    return
  }

  panic("the table is inconsistent")
}

test "a failure for a breach names the cell and the bound" {
  var table = grid("l.")
  table.set_floor(0, 1)
  _ = table.blank_ranges() catch InBreach(problem) {
    expect "{problem}"
      == "the table is inconsistent: r0/c0 (low) is below the floor medium, set at r0/c0"
    return
  }

  panic("the table is inconsistent")
}

test "an obstacle on four axes gives each lock's levels in the order of the axes" {
  site = Axis.partly_ordered("site", ["rig", "yard", "lab"], [("lab", "rig")])
  axes = [numbered_axis("a", 2), site, numbered_axis("b", 1), numbered_axis("c", 4)]
  var table = Table.new(axes, ["low", "medium", "high"], List.filled(24, "low"))
  for (cell, grade) in [(9, 2), (15, 1)] {
    table.set_grade(cell, grade)
    table.lock(cell)
  }

  obstacle = Obstacle {
    violation: Violation { better: 9, worse: 15 },
    at_least: Demand { kind: :lock, grade: 2 },
    at_most: Demand { kind: :lock, grade: 1 },
    description: "a0/lab/b0/c1 (high) is a better input than a1/rig/b0/c3 (medium)",
  }

  expect table.repair() fails obstacle
  expect "{obstacle}" == "two locked cells contradict each other: {obstacle.description}"
  expect table.set_grade(15, 0) fails :locked_cell("a1/rig/b0/c3 (medium)")
}

test "names are shown as they were given" {
  table = Table.new([Axis.ordered("site", ["n/a", ""])], ["\{0}"], ["\{0}", ""])
  expect table.describe(0) == "n/a (\{0})" and table.describe(1) == " (blank)"
  expect Table.new([], ["ok"], ["ok"]).describe(0) == " (ok)"
}

test "each cell and each failure has the names that the model counts off" (seed: u64) {
  model = random_model(seed, max_cells: 60, max_grades: 5)
  (paths, labels) = (model.paths(), model.labels())
  for cell in 0..model.table.cells.size {
    expect model.table.levels_of(cell) == paths[cell] and model.table.cell_at(paths[cell]) == cell
    expect model.table.describe(cell) == labels[cell]
  }

  _ = model.table.repair() catch obstacle {
    expect obstacle.description == sentence(labels, obstacle.violation)
  }

  _ = model.table.blank_ranges() catch Inconsistent(problem) {
    expect problem.description == sentence(labels, problem.violation)
  }
}

fn sentence(labels: [Text], pair: Violation) -> Text {
  "{labels[pair.better]} is a better input than {labels[pair.worse]}"
}
