import monotone { BlankRange, Inconsistent, Violation }
import ./examples { grid }
import ./model { random_model }

test "a blank lies between the graded cells before it and after it" {
  expect grid("l.m/m..").blank_ranges() == [
    BlankRange { cell: 1, lowest: 0, highest: 1 },
    BlankRange { cell: 4, lowest: 1, highest: 2 },
    BlankRange { cell: 5, lowest: 1, highest: 2 },
  ]
}

test "a limit reaches across other blanks" {
  expect grid("m../..m").blank_ranges().all(blank => blank.lowest == 1 and blank.highest == 1)
}

test "cells that can't be compared don't limit each other" {
  expect grid("..h/.../l..").blank_ranges().has(BlankRange { cell: 4, lowest: 0, highest: 2 })
}

expect grid("lm/mh").blank_ranges() == []

test "an inconsistent table has no ranges" {
  table = grid("h./.m")
  expect not table.is_consistent()
  expect table.blank_ranges() fails Inconsistent {
    violation: Violation { better: 0, worse: 3 },
    description: "r0/c0 (high) is a better input than r1/c1 (medium)",
  }
}

test "the ranges have just the grades that keep the model consistent" (seed: u64) {
  model = random_model(seed, max_cells: 12, max_grades: 4)
  violations = model.violations(model.grades())
  expect model.table.is_consistent() == violations.is_empty()

  blanks = model.table.blank_ranges() catch problem {
    expect violations.has((problem.violation.better, problem.violation.worse))
    return
  }

  expect violations.is_empty()
  expect blanks.size == model.grades().count(grade => grade is none)
  for blank in blanks {
    expect model.grades()[blank.cell] is none and blank.highest < model.table.grades.size
    for grade in 0..model.table.grades.size {
      var filled = model.grades()
      filled[blank.cell] = grade
      expect model.violations(filled).is_empty() == (blank.lowest <= grade <= blank.highest)
    }
  }
}
