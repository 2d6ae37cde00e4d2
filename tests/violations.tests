import monotone { Axis, Table }
import ./examples { grid }
import ./model { random_model }

fn pairs(table: Table) -> List<(Int, Int)> {
  table.violations().map(violation => (violation.better, violation.worse))
}

expect pairs(grid("llm/lmh/mhh")) == []
expect pairs(grid("../..")) == []

test "cells needn't be neighbors, or in one row or column" {
  expect pairs(grid("hml")) == [(0, 1), (0, 2), (1, 2)]
  expect pairs(grid("h../..l")) == [(0, 5)]
}

test "a cell that's better on one axis and worse on another can have any grade" {
  expect pairs(grid("lh/lh")) == []
  expect pairs(grid("ll/hh")) == []
}

test "locks don't hide a violation" { expect pairs(grid("HL")) == [(0, 1)] }

test "a partly ordered axis compares just the levels that its pairs connect" {
  site = Axis.partly_ordered(
    "site",
    ["rig", "lab", "yard", "office"],
    [("office", "lab"), ("office", "yard"), ("lab", "rig")],
  )

  table = Table.new([site], ["low", "medium", "high"], ["low", "", "high", "medium"])
  expect table.violations().map(violation => table.explain(violation))
    == ["office (medium) is a better input than rig (low)"]
}

test "the violations are the model's" (seed: u64) {
  model = random_model(seed, max_cells: each(6, 60, 200), max_grades: 9)
  expect pairs(model.table) == model.violations(model.grades())
}
