import monotone { Cell }
import ./examples { high, low, medium, row }

test "a new table has no bounds" {
  expect row("l.H").cells.all(cell => cell.floor is none and cell.ceiling is none)
}

test "any cell's bounds can be set, read and cleared, which changes nothing else" {
  (before, at) = (row("l.H"), each(0..3))
  var table = copy before
  table.set_floor(at, medium)
  table.set_ceiling(at, medium)
  var expected = copy before.cells
  expected[at] = Cell { ..before.cells[at], floor: medium, ceiling: medium }
  expect table.cells == expected and table != before

  table.set_floor(at, none)
  expect table.cells[at].floor is none and table.cells[at].ceiling == medium
  table.set_ceiling(at, none)
  expect table == before
}

test "a floor above the same cell's ceiling is refused, and changes nothing" {
  var table = row("lMh")
  table.set_floor(1, high)
  table.set_ceiling(2, low)
  before = copy table
  expect table.set_ceiling(1, medium) fails :floor_above_ceiling("b (medium)", "high", "medium")
  expect table.set_floor(2, medium) fails :floor_above_ceiling("c (high)", "medium", "low")
  expect table == before
}

test "a grade that breaks a bound is accepted, and the bound stays" {
  var table = row("hhh")
  table.set_floor(1, high)
  table.set_grade(1, low)
  expect table.cells[1].grade == low and table.cells[1].floor == high
}
