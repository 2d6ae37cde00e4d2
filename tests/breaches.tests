import monotone { Bound, Breach, Table }
import random
import ./examples { hazards, high, low, medium, risk_matrix, row }
import ./model { random_bounded_model }

fn sentences(table: Table) -> List<Text> {
  table.breaches().map(breach => table.explain_breach(breach))
}

expect row("h.l").breaches() == []

test "a floor binds its own cell and every worse input" {
  var table = risk_matrix("llm/lmm")
  table.set_floor(table.cell_at(["rare", "fatal"]), high)
  floor = Bound { grade: high, set_at: 2 }
  expect table.violations() == []
  expect table.breaches()
    == [Breach { cell: 2, floor, ceiling: none }, Breach { cell: 5, floor, ceiling: none }]
  expect sentences(table) == [
    "rare/fatal (medium) is below the floor high, set at rare/fatal",
    "likely/fatal (medium) is below the floor high, set at rare/fatal",
  ]
}

test "a ceiling binds its own cell and every better input" {
  var table = row("hlh")
  table.set_ceiling(1, medium)
  expect sentences(table) == ["a (high) is above the ceiling medium, set at b"]
}

test "a cell that keeps its own floor still passes it on" {
  var table = row("hll")
  table.set_floor(0, medium)
  expect table.breaches().map(breach => breach.cell) == [1, 2]
}

test "a blank passes its floor on, and isn't in breach itself" {
  var table = row("l.l")
  table.set_floor(1, medium)
  expect table.breaches()
    == [Breach { cell: 2, floor: Bound { grade: medium, set_at: 1 }, ceiling: none }]
}

test "a blank is in breach if its bounds leave it no grade" {
  var table = row("...")
  table.set_floor(0, medium)
  table.set_ceiling(1, medium)
  expect table.breaches() == []

  table.set_floor(0, high)
  (floor, ceiling) = (Bound { grade: high, set_at: 0 }, Bound { grade: medium, set_at: 1 })
  expect table.breaches()
    == [Breach { cell: 0, floor, ceiling }, Breach { cell: 1, floor, ceiling }]
  expect sentences(table)[1]
    == "no grade for b (blank) fits both the floor high, set at a, and the ceiling medium, set at b"
}

test "a graded cell's sentence names both bounds if they leave it no grade" {
  var table = row("lmh")
  table.set_floor(0, high)
  table.set_ceiling(2, low)
  expect table.breaches().map(breach => breach.cell) == [0, 1, 2]
  expect sentences(table)[1]
    == "no grade for b (medium) fits both the floor high, set at a, and the ceiling low, set at c"
}

test "a bound doesn't bind a cell that can't be compared" {
  var table = hazards("lll")
  table.set_floor(1, high)
  expect sentences(table) == ["fire (low) is below the floor high, set at fire"]
}

test "a bound that rules nothing out comes with a breach, but isn't blamed" {
  var table = row(".h.")
  table.set_floor(0, low)
  table.set_ceiling(2, medium)
  expect table.breaches()[0].floor == Bound { grade: low, set_at: 0 }
  expect sentences(table) == ["b (high) is above the ceiling medium, set at c"]

  table.set_grade(1, low)
  table.set_floor(0, medium)
  table.set_ceiling(2, high)
  expect table.breaches()[0].ceiling == Bound { grade: high, set_at: 2 }
  expect sentences(table) == ["b (low) is below the floor medium, set at a"]
}

test "a kept breach is out of date once its floor is cleared or changed" {
  var table = row("lh")
  table.set_floor(0, medium)
  kept = table.breaches()[0]
  table.set_floor(0, none)
  expect table.explain_breach(kept) == "the breach at a (low) is out of date"

  table.set_floor(0, high)
  table.set_grade(0, medium)
  expect table.explain_breach(kept) == "the breach at a (medium) is out of date"
  expect sentences(table) == ["a (medium) is below the floor high, set at a"]
}

test "a kept breach outlasts a stricter floor, until its own is met" {
  var table = row("ll")
  table.set_floor(1, medium)
  kept = table.breaches()[0]
  table.set_floor(0, high)
  expect table.explain_breach(kept) == "b (low) is below the floor medium, set at b"

  table.set_grade(1, medium)
  expect table.explain_breach(kept) == "the breach at b (medium) is out of date"
}

test "a kept breach holds again once its ceiling is set again" {
  var table = row("hh")
  table.set_ceiling(1, medium)
  kept = table.breaches()[0]
  expect table.explain_breach(kept) == "a (high) is above the ceiling medium, set at b"

  table.set_ceiling(1, none)
  expect table.explain_breach(kept) == "the breach at a (high) is out of date"

  table.set_ceiling(1, medium)
  expect table.explain_breach(kept) == "a (high) is above the ceiling medium, set at b"
}

test "a breach that has since been mended blames no bound" {
  var table = row("lhh")
  table.set_floor(0, medium)
  breach = table.breaches()[0]
  table.set_grade(0, medium)
  expect table.explain_breach(breach) == "the breach at a (medium) is out of date"
}

test "a kept breach is out of date once a bound that wasn't at fault is cleared" {
  var table = row(".h.")
  table.set_floor(0, low)
  table.set_ceiling(2, medium)
  kept = table.breaches()[0]
  table.set_floor(0, none)
  expect table.explain_breach(kept) == "the breach at b (high) is out of date"
  expect sentences(table) == ["b (high) is above the ceiling medium, set at c"]
}

test "a kept breach blames whichever of its bounds the present grade breaks" {
  var table = row(".l.")
  table.set_floor(0, medium)
  table.set_ceiling(2, medium)
  kept = table.breaches()[0]
  expect table.explain_breach(kept) == "b (low) is below the floor medium, set at a"
  table.set_grade(1, high)
  expect table.explain_breach(kept) == "b (high) is above the ceiling medium, set at c"
  table.set_grade(1, none)
  expect table.explain_breach(kept) == "the breach at b (blank) is out of date"
}

test "the breaches are the model's, and so are the violations" (seed: u64) {
  model = random_bounded_model(seed, max_cells: each(6, 60), max_grades: 9)
  (cells, breaches) = (model.table.cells, model.table.breaches())
  expect breaches.map(breach => Int(breach.cell)) == model.breaches(model.grades())
  for breach in breaches {
    expect breach.floor?.grade == model.floors_on(breach.cell).max()
    expect breach.ceiling?.grade == model.ceilings_on(breach.cell).min()
    if breach.floor is some(floor) {
      expect cells[floor.set_at].floor == floor.grade
      expect model.is_no_worse[floor.set_at][breach.cell]
    }

    if breach.ceiling is some(ceiling) {
      expect cells[ceiling.set_at].ceiling == ceiling.grade
      expect model.is_no_worse[breach.cell][ceiling.set_at]
    }
  }

  expect model.table.violations().map(pair => (Int(pair.better), Int(pair.worse)))
    == model.violations(model.grades())
}

test "after any edits, a kept breach reads as the model says" (seed: u64) {
  var model = random_bounded_model(seed, max_cells: 6, max_grades: 4), rng = random.new(seed)
  var kept = Set<Breach>()
  for _ in 0..20 {
    kept.extend(model.table.breaches())
    cell = rng.below(model.table.cells.size)
    grade: Size? = if rng.below(4) == 0 { none } else { rng.below(model.table.grades.size) }
    model.table.unlock(cell)
    match rng.below(3) {
      0 => model.table.set_grade(cell, grade)
      1 => model.table.set_floor(cell, grade) catch :floor_above_ceiling(_, _, _) {}
      else => model.table.set_ceiling(cell, grade) catch :floor_above_ceiling(_, _, _) {}
    }

    for breach in kept {
      expect model.table.explain_breach(breach) == model.sentence_for(breach)
    }
  }
}
