import monotone { Change, Demand, Direction, Obstacle, StepCost, Violation }
import ./examples { drawn, grid, high, low, medium, numbered_axis, row }

test "a repair that only raises grades adds no bounds" {
  repair = row("hll").repair(:raise_only)
  expect repair.table == row("hhh") and repair.cost == 4
}

test "each direction has its own answer to a ceiling" {
  var table = row("hml")
  table.set_ceiling(2, medium)
  (ordinary, lowered) = (table.repair(), table.repair(:lower_only))
  expect ordinary.table.cells.all(cell => cell.grade == medium) and ordinary.cost == 2
  expect lowered.table.cells.all(cell => cell.grade == low) and lowered.cost == 3
  expect table.repair(:raise_only) fails Obstacle {
    violation: Violation { better: 0, worse: 2 },
    at_least: Demand { kind: :direction, grade: high },
    at_most: Demand { kind: :ceiling, grade: medium },
    description: "a (high) is held at or above high by the repair's direction, but is a better "
      + "input than c (low), which is held at or below medium by its ceiling",
  }
}

test "a floor above its cell's grade can be met only by raising" {
  var table = row("lmh")
  table.set_floor(0, medium)
  expect table.repair(:lower_only) fails Obstacle(obstacle)
    and "{obstacle}"
      == "two demands contradict each other: a (low) is held at or above medium "
        + "by its floor, and at or below low by the repair's direction"

  raised = table.repair(:raise_only)
  expect raised.changes == [Change { cell: 0, from: low, to: medium }] and raised.cost == 1
}

test "each direction has its own repair of a cube whose corners are swapped" {
  axes = [numbered_axis("a", 2), numbered_axis("b", 2), numbered_axis("c", 2)]
  table = drawn(axes, "hmmm/mmml")
  expect table.violations().size == 13

  (ordinary, raised, lowered) =
    (table.repair(), table.repair(:raise_only), table.repair(:lower_only))
  expect ordinary.table == drawn(axes, "mmmm/mmmm") and ordinary.cost == 2
  expect raised.table == drawn(axes, "hhhh/hhhh") and raised.cost == 8
  expect lowered.table == drawn(axes, "llll/llll") and lowered.cost == 8
}

test "a direction can conflict with a lock, in a table with no bounds" {
  expect row("M.l").repair(:lower_only) fails Obstacle {
    at_least: Demand { kind: :lock, grade: medium },
    at_most: Demand { kind: :direction, grade: low },
    ..,
  }
}

test "two locked cells come before a conflict with the direction" {
  expect row("hML").repair(:raise_only) fails Obstacle {
    description: "b (medium) is a better input than c (low)",
    ..,
  }
}

test "a bound is named before a direction that's as strict" {
  var table = row("m.l")
  table.set_floor(0, medium)
  table.set_ceiling(2, low)
  expect table.repair(each(Direction.all)) fails Obstacle {
    at_least: Demand { kind: :floor, grade: medium },
    at_most: Demand { kind: :ceiling, grade: low },
    ..,
  }
}

test "a direction doesn't hold a blank" {
  expect row("m.l").repair(:raise_only).table == row("m.m")
  expect row("h.m").repair(:lower_only).table == row("m.m")
}

test "a consistent table comes back untouched in any direction, even if changes are free" {
  var table = grid("l.m/lMh", StepCost { up: 0, down: 0 })
  table.set_floor(1, medium)
  table.set_ceiling(3, medium)
  repair = table.repair(each(Direction.all))
  expect repair.table == table and repair.changes == [] and repair.cost == 0
}
