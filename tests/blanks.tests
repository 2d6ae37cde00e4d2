import monotone { BlankRange, Bound, Breach, InBreach, Inconsistent, Violation }
import ./examples { grid, high, low, medium, row }
import ./model { each_random_model }

test "a blank lies between the graded cells before it and after it" {
  expect grid("l.m/m..").blank_ranges() == [
    BlankRange { cell: 1, lowest: 0, highest: 1 },
    BlankRange { cell: 4, lowest: 1, highest: 2 },
    BlankRange { cell: 5, lowest: 1, highest: 2 },
  ]
}

test "a limit reaches across other blanks" {
  expect grid("m../..m").blank_ranges().all(blank => blank.lowest == 1 and blank.highest == 1)
}

test "cells that can't be compared don't limit each other" {
  expect grid("..h/.../l..").blank_ranges().has(BlankRange { cell: 4, lowest: 0, highest: 2 })
}

test "each range supposes that the other blanks stay blank" {
  var table = row("l..h")
  expect table.blank_ranges() == [
    BlankRange { cell: 1, lowest: low, highest: high },
    BlankRange { cell: 2, lowest: low, highest: high },
  ]

  table.set_grade(1, high)
  expect table.blank_ranges() == [BlankRange { cell: 2, lowest: high, highest: high }]
  table.set_grade(2, low)
  expect table.violations() == [Violation { better: 1, worse: 2 }]
}

expect grid("lm/mh").blank_ranges() == []

test "an inconsistent table has no ranges" {
  table = grid("h./.m")
  expect not table.is_consistent()
  expect table.blank_ranges() fails Inconsistent {
    violation: Violation { better: 0, worse: 3 },
    description: "r0/c0 (high) is a better input than r1/c1 (medium)",
  }
}

test "a table with a breach has no ranges, and a violation is reported first" {
  var table = row("l.l")
  table.set_floor(1, medium)
  expect not table.is_consistent()
  expect table.blank_ranges() fails InBreach {
    breach: Breach { cell: 2, floor: Bound { grade: medium, set_at: 1 }, ceiling: none },
    description: "c (low) is below the floor medium, set at b",
  }

  table.set_grade(0, medium)
  expect table.blank_ranges() fails Inconsistent {
    violation: Violation { better: 0, worse: 2 },
    description: "a (medium) is a better input than c (low)",
  }
}

test "bounds narrow the ranges of the blanks that they bind" {
  var table = row("...")
  table.set_floor(0, medium)
  table.set_ceiling(1, medium)
  expect table.is_consistent()
  expect table.blank_ranges().map(blank => (blank.lowest, blank.highest))
    == [(medium, medium), (medium, medium), (medium, high)]

  table.set_floor(0, high)
  expect not table.is_consistent()
  expect table.blank_ranges() fails InBreach { .. }
}

test "the ranges have just the grades that keep the model consistent" (seed: u64) {
  model = each_random_model(seed, max_cells: 12, max_grades: 4)
  violations = model.violations(model.grades())
  expect model.table.is_consistent() == model.is_consistent(model.grades())

  blanks = model.table.blank_ranges() catch failure {
    match failure {
      Inconsistent(problem) => {
        expect violations.has((problem.violation.better, problem.violation.worse))
      }
      InBreach(problem) => {
        expect violations.is_empty() and problem.breach.cell == model.breaches(model.grades())[0]
      }
    }

    return
  }

  expect model.is_consistent(model.grades())
  expect blanks.size == model.grades().count(grade => grade is none)
  for blank in blanks {
    expect model.grades()[blank.cell] is none
    expect blank.lowest <= blank.highest < model.table.grades.size
    for grade in 0..model.table.grades.size {
      var filled = model.grades()
      filled[blank.cell] = grade
      expect model.is_consistent(filled) == (blank.lowest <= grade <= blank.highest)
    }
  }
}
