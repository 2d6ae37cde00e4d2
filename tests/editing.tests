// Runs a user's edits, repairs and fills on a table, and on a plain list of what they asked for.
import monotone { Cell, StepCost }
import ./examples { grid }

type At = Size where it < 4
type Grade = Size where it < 3

type Step =
  | set_grade(At, Grade?)
  | set_cost(At, StepCost)
  | set_floor(At, Grade?)
  | set_ceiling(At, Grade?)
  | lock(At)
  | unlock(At)
  | repair
  | fill(Grade)

test "a table holds just the grades, locks, costs and bounds that it was given" (
  steps: List<Step>,
) {
  var table = grid("hm/.l")
  var asked = [some(Size(2)), 1, none, 0].map(grade => Cell {
    grade,
    is_locked: false,
    cost: StepCost { up: 1, down: 1 },
  })

  for step in steps {
    match step {
      :set_grade(at, grade) => if asked[at].is_locked and asked[at].grade != grade {
        expect table.set_grade(at, grade) fails :locked_cell(_)
      } else {
        table.set_grade(at, grade)
        asked[at].grade = grade
      }
      :set_cost(at, cost) => {
        table.set_cost(at, cost)
        asked[at].cost = cost
      }
      :set_floor(at, floor) => if (floor else 0) > (asked[at].ceiling else 2) {
        expect table.set_floor(at, floor) fails :floor_above_ceiling(_, _, _)
      } else {
        table.set_floor(at, floor)
        asked[at].floor = floor
      }
      :set_ceiling(at, ceiling) => if (asked[at].floor else 0) > (ceiling else 2) {
        expect table.set_ceiling(at, ceiling) fails :floor_above_ceiling(_, _, _)
      } else {
        table.set_ceiling(at, ceiling)
        asked[at].ceiling = ceiling
      }
      :lock(at) => {
        table.lock(at)
        asked[at].is_locked = true
      }
      :unlock(at) => {
        table.unlock(at)
        asked[at].is_locked = false
      }
      :repair => {
        repair = table.repair() catch obstacle {
          (better, worse) = (asked[obstacle.violation.better], asked[obstacle.violation.worse])
          expect if obstacle.at_least.kind == :lock {
            better.is_locked
          } else {
            better.floor == obstacle.at_least.grade
          }

          expect if obstacle.at_most.kind == :lock {
            worse.is_locked
          } else {
            worse.ceiling == obstacle.at_most.grade
          }

          continue
        }

        for change in repair.changes {
          expect not asked[change.cell].is_locked
          asked[change.cell].grade = change.to
        }

        table = repair.table
      }
      :fill(wanted) => if table.is_consistent() {
        draft = table.fill_blanks(wanted)
        for one in draft.filled {
          expect asked[one.cell].grade is none and not asked[one.cell].is_locked
          asked[one.cell].grade = one.grade
        }

        table = draft.table
      }
    }

    expect table.cells == asked
  }
}

test "a lock outlasts a new cost, a second lock, a repair and an edit to another cell" {
  var table = grid("hl")
  table.lock(1)
  table.lock(1)
  table.set_cost(1, StepCost { up: 0, down: 0 })
  table = table.repair().table
  table.unlock(0)
  table.set_grade(0, 2)
  expect table.repair().table.cells.map(cell => cell.grade) == [0, 0]
}

test "a locked blank stays blank, gets a range, and is no obstacle" {
  var table = grid("M.l")
  table.lock(1)
  expect table.set_grade(1, 1) fails :locked_cell("r0/c1 (blank)")
  ranges = table.repair().table.blank_ranges()
  expect ranges.map(blank => (blank.cell, blank.lowest, blank.highest)) == [(1, 1, 1)]
}
