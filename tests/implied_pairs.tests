// A pair that follows from the others can decide which of several equally strict cells is named.
import monotone { Axis, Change, Inconsistent, Table, Violation }
import ./examples { drawn, high, low }

// Four levels in a row, with a pair for each two.
fn every_pair(picture: Str) -> Table {
  pairs: List<(Text, Text)> = [
    ("a", "b"),
    ("a", "c"),
    ("a", "d"),
    ("b", "c"),
    ("b", "d"),
    ("c", "d"),
  ]
  drawn([Axis.partly_ordered("level", ["a", "b", "c", "d"], pairs)], picture)
}

test "a breach names the last of equal ceilings and the first of equal floors" {
  var table = every_pair("h..l")
  for cell in [1, 2] { table.set_ceiling(cell, low) }
  expect table.breaches()[0].ceiling?.set_at == 2

  for cell in [1, 2] {
    table.set_ceiling(cell, none)
    table.set_floor(cell, high)
  }

  expect table.breaches().map(breach => (breach.cell, breach.floor?.set_at else -1)) == [(3, 1)]
}

test "a failure names the last of the equally mild cells" {
  pair = Violation { better: 0, worse: 3 }
  expect every_pair("hlll").blank_ranges() fails Inconsistent { violation: pair, .. }
  expect obstacle_cells(every_pair("HLLL")) == pair

  var table = every_pair("Hhhh")
  for cell in 1..4 { table.set_ceiling(cell, low) }
  expect obstacle_cells(table) == pair
}

test "one more pair gives another axis and the same repair, but a failure names another cell" {
  pairs: List<(Text, Text)> = [("a", "b"), ("b", "c")]
  more: List<(Text, Text)> = [("a", "b"), ("b", "c"), ("a", "c")]
  first = drawn([Axis.partly_ordered("level", ["a", "b", "c"], pairs)], "hll")
  second = drawn([Axis.partly_ordered("level", ["a", "b", "c"], more)], "hll")
  expect first.axes[0] != second.axes[0]
  for repair in [first.repair(), second.repair()] {
    expect repair.changes == [Change { cell: 0, from: high, to: low }] and repair.cost == 2
  }

  expect first.blank_ranges() fails Inconsistent {
    violation: Violation { better: 0, worse: 1 },
    ..,
  }

  expect second.blank_ranges() fails Inconsistent {
    violation: Violation { better: 0, worse: 2 },
    ..,
  }
}

fn obstacle_cells(table: Table) -> Violation {
  _ = table.repair() catch obstacle { return obstacle.violation }
  panic("no repair exists")
}
