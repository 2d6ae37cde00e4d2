import monotone { Demand, Obstacle, Table, Violation }
import ./examples { high, low, medium, row }

fn refusal(table: Table) -> Text {
  _ = table.repair() catch obstacle { return "{obstacle}" }
  "repaired"
}

test "a floor can conflict with a worse input's ceiling, even among blanks" {
  var table = row("...")
  table.set_floor(0, high)
  table.set_ceiling(1, medium)
  expect table.repair() fails Obstacle {
    violation: Violation { better: 0, worse: 1 },
    at_least: Demand { kind: :floor, grade: high },
    at_most: Demand { kind: :ceiling, grade: medium },
    description: "a (blank) is held at or above high by its floor, but is a better input than "
      + "b (blank), which is held at or below medium by its ceiling",
  }
}

test "a floor can conflict with its own cell's lock" {
  var table = row("lMh")
  table.set_floor(1, high)
  expect table.cells[1].grade == medium and table.cells[1].is_locked
  expect table.repair() fails Obstacle {
    violation: Violation { better: 1, worse: 1 },
    at_least: Demand { kind: :floor, grade: high },
    at_most: Demand { kind: :lock, grade: medium },
    description: "b (medium) is held at or above high by its floor, "
      + "and at or below medium by its lock",
  }

  table.unlock(1)
  expect table.cells[1].floor == high
  repair = table.repair()
  expect repair.table.cells.map(cell => cell.grade) == [low, high, high] and repair.cost == 1
}

test "two locked cells come before any other conflict" {
  var table = row("LHM")
  table.set_floor(0, medium)
  expect refusal(table)
    == "two locked cells contradict each other: b (high) is a better input than c (medium)"
}

test "two locks are the obstacle even if their own bounds are stricter" {
  var table = row("M.L")
  table.set_floor(0, high)
  expect refusal(table)
    == "two locked cells contradict each other: a (medium) is a better input than c (low)"
}

test "a lock is named before a bound that's as strict" {
  var table = row("Hmm")
  table.set_floor(0, high)
  table.set_ceiling(2, low)
  expect refusal(table)
    == "two demands contradict each other: a (high) is held at or above high "
      + "by its lock, but is a better input than c (medium), which is held at or below low "
      + "by its ceiling"
}

test "a locked blank's lock is no demand" {
  var table = row("l.l")
  table.lock(1)
  table.set_floor(1, high)
  expect table.repair().table.cells.map(cell => cell.grade) == [low, none, high]
}
