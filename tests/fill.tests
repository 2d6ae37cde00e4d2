import monotone { Bound, Breach, Cell, FilledCell, InBreach, Inconsistent, StepCost, Violation }
import ./examples { grid, hazards, high, low, medium, risk_matrix, row }
import ./model { each_random_model }

test "blanks get the wanted grade if it fits, and my own table keeps them" {
  table = row("l..h")
  draft = table.fill_blanks(medium)
  expect draft.table == row("lmmh")
  expect draft.filled
    == [FilledCell { cell: 1, grade: medium }, FilledCell { cell: 2, grade: medium }]
  expect table == row("l..h")
  expect table.fill_blanks(low).table == row("lllh")
  expect table.fill_blanks(high).table == row("lhhh")
}

test "a blank that the wanted grade doesn't fit gets the nearer end of its range" {
  table = risk_matrix(".m./...")
  (lenient, cautious) = (table.fill_blanks(low), table.fill_blanks(high))
  expect lenient.table == risk_matrix("lmm/lmm")
  expect lenient.filled.map(one => (one.cell, one.grade))
    == [(0, low), (2, medium), (3, low), (4, medium), (5, medium)]
  expect cautious.table == risk_matrix("mmh/hhh")
  expect cautious.filled.map(one => (one.cell, one.grade))
    == [(0, medium), (2, high), (3, high), (4, high), (5, high)]
}

test "a fill keeps to the bounds, and adds none" {
  var table = risk_matrix(".../..."), expected = risk_matrix("lmh/lmh")
  (rare_fatal, likely_minor) =
    (table.cell_at(["rare", "fatal"]), table.cell_at(["likely", "minor"]))
  table.set_floor(rare_fatal, high)
  table.set_ceiling(likely_minor, low)
  expected.set_floor(rare_fatal, high)
  expected.set_ceiling(likely_minor, low)
  expect table.fill_blanks(medium).table == expected
}

test "levels that can't be compared don't limit each other's fill" {
  expect hazards(".l.").fill_blanks(high).table == hazards("llh")
}

test "a table with a violation has to be repaired before it's filled" {
  table = row("h.l")
  expect table.fill_blanks(each(low, medium, high)) fails Inconsistent {
    violation: Violation { better: 0, worse: 2 },
    description: "a (high) is a better input than c (low)",
  }

  repaired = table.repair().table
  expect repaired == row("h.h")
  expect repaired.fill_blanks(low).table == row("hhh")
}

test "a table with a breach can't be filled" {
  var table = row("l.l")
  table.set_floor(1, medium)
  expect table.fill_blanks(each(low, medium, high)) fails InBreach {
    breach: Breach { cell: 2, floor: Bound { grade: medium, set_at: 1 }, ceiling: none },
    description: "c (low) is below the floor medium, set at b",
  }
}

test "a table with nothing to fill comes back untouched" {
  table = row(each("lmh", "LmH"))
  draft = table.fill_blanks(high)
  expect draft.table == table and draft.filled == []
}

test "an inconsistent table is refused even if it has nothing to fill" {
  expect row("hml").fill_blanks(low) fails Inconsistent { .. }
}

test "a locked blank stays blank and isn't listed, though its bounds bind the others" {
  var table = row("...")
  table.lock(1)
  table.set_floor(1, medium)
  draft = table.fill_blanks(low)
  expect draft.table.cells.map(cell => cell.grade) == [low, none, medium]
  expect draft.table.cells[1] == table.cells[1]
  expect draft.filled.map(one => one.cell) == [0, 2]

  again = draft.table.fill_blanks(high)
  expect again.table == draft.table and again.filled == []
}

test "costs play no part in a fill, and are kept along with the locks" {
  cost = StepCost { up: each(0, u32.max_value()), down: each(0, u32.max_value()) }
  expect grid("L../.M.", cost).fill_blanks(high).table == grid("Lmh/mMh", cost)
}

test "a fill is consistent, and has the model's grade in each cell" (seed: u64) {
  var model = each_random_model(seed, max_cells: 12, max_grades: 5)

  // Few random tables are consistent until they're repaired.
  model.table = (model.table.repair() catch _ { return }).table
  for wanted in 0..model.table.grades.size {
    (draft, expected) = (model.table.fill_blanks(wanted), model.filled_grades(wanted))
    expect model.is_consistent(draft.table.cells.map(cell => cell.grade))
    expect draft.table.axes == model.table.axes and draft.table.grades == model.table.grades

    var filled = List<FilledCell>()
    for at, cell in model.table.cells {
      expect draft.table.cells[at] == Cell { ..cell, grade: expected[at] }
      if cell.grade is none and expected[at] is some(grade) {
        filled.push(FilledCell { cell: at, grade })
      }
    }

    expect draft.filled == filled
  }
}

test "a fill fails just as asking for the ranges does" (seed: u64) {
  table = each_random_model(seed, max_cells: 12, max_grades: 5).table
  for wanted in 0..table.grades.size {
    _ = table.blank_ranges() catch failure {
      match failure {
        Inconsistent(problem) => {
          expect table.fill_blanks(wanted) fails Inconsistent(same) and same == problem
        }
        InBreach(problem) => {
          expect table.fill_blanks(wanted) fails InBreach(same) and same == problem
        }
      }

      continue
    }

    expect table.fill_blanks(wanted).table.is_consistent()
  }
}
