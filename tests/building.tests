import monotone { Axis, Cell, StepCost, Table }
import ./examples { grid, numbered_axis }

test "cells are numbered row by row" {
  table = grid("llm/m.h")
  expect table.cell_at(["r1", "c0"]) == 3
  expect table.levels_of(2) == ["r0", "c2"]
  expect table.cells[5] == Cell { grade: 2, is_locked: false, cost: StepCost { up: 1, down: 1 } }
  expect table.grade_name(3) == "medium" and table.grade_name(4) == ""
  expect table.describe(3) == "r1/c0 (medium)" and table.describe(4) == "r1/c1 (blank)"
}

test "a cell's levels lead back to it" {
  axes = [
    numbered_axis("a", 2),
    numbered_axis("b", 1),
    numbered_axis("c", 3),
    numbered_axis("d", 4),
  ]
  table = Table.new(axes, ["ok"], List.filled(24, ""))
  cell = each(0..24)
  expect table.cell_at(table.levels_of(cell)) == cell
}

test "a table with no axes has one cell" { expect Table.new([], ["ok"], ["ok"]).cell_at([]) == 0 }

test "names that differ at all are accepted, and kept apart" {
  names: List<Text> = ["low", "Low", "low ", " ", "blank", "n/a", "l\u{f6}w", "lo\u{308}w"]
  table = Table.new([Axis.ordered("", names + [""])], names, names + [""])
  for at, name in names {
    expect table.cell_at([name]) == at and table.grade_named(name) == at
    expect table.cells[at].grade == at
  }

  expect table.cells[table.cell_at([""])].grade is none
}

test "unknown names are refused" {
  table = grid("lm")
  expect table.grade_named("high") == 2
  expect table.grade_named("") fails :unknown_grade("")
  expect table.cell_at(["c0", "r0"]) fails :unknown_level("r", "c0")
  expect table.cell_at(["r0"]) fails :wrong_level_count(2, 1)
  expect Table.new([], ["ok"], ["bad"]) fails :unknown_grade("bad")
}

test "a table needs grades, each with its own name" {
  expect Table.new([], [], [""]) fails :no_grades
  expect Table.new([], ["ok", ""], [""]) fails :unnamed_grade
  expect Table.new([], ["ok", "bad", "ok"], [""]) fails :repeated_grade("ok")
}

test "the cells have to fill the axes exactly" {
  count = each(0, 5, 7)
  axes = [numbered_axis("a", 2), numbered_axis("b", 3)]
  expect Table.new(axes, ["ok"], List.filled(count, "")) fails :wrong_cell_count([2, 3], count)
}

test "axes that call for more cells than can be counted are refused" {
  axes = List.filled(each(40, 64, 70), numbered_axis("a", 2))
  expect Table.new(axes, ["ok"], []) fails :wrong_cell_count(_, 0)
}

test "an edit changes only its own cell" {
  var table = grid("l.h")
  table.set_grade(1, 1)
  table.set_grade(2, none)
  expect table == grid("lm.")

  table.set_cost(1, StepCost { down: 7 })
  expect table.cells.map(cell => (cell.cost.up, cell.cost.down)) == [(1, 1), (1, 7), (1, 1)]
}

test "a locked cell can't be given another grade until it's unlocked" {
  var table = grid("lM")
  expect table.set_grade(1, each(some(Size(0)), none)) fails :locked_cell("r0/c1 (medium)")
  table.set_grade(1, 1)
  expect table == grid("lM")

  table.unlock(1)
  table.set_grade(1, 2)
  expect table == grid("lh")
}
