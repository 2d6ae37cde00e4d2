// Compares repairs with the textbook method's, on tables that are too large to try every repair of.
import monotone { Direction, Repair, StepCost }
import ./model { Model, random_bounded_model, random_model }
import ./textbook { best_grades, least_cost }

// Checks each obstacle and drops one of its demands, as a user would, until the table has a repair.
// Of two locks, it drops the better cell's or the worse one's.
fn repair_past_obstacles(edit model: Model, direction: Direction, unlocks_better: Bool) -> Repair {
  loop {
    return model.table.repair(direction) catch obstacle {
      expect model.is_obstacle(obstacle, direction)
      (better, worse) = (obstacle.violation.better, obstacle.violation.worse)
      match (obstacle.at_least.kind, obstacle.at_most.kind) {
        (:lock, :lock) => model.table.unlock(if unlocks_better { better } else { worse })
        (:lock, _) => model.table.unlock(better)
        (_, :lock) => model.table.unlock(worse)
        (:floor, _) => model.table.set_floor(better, none)
        else => model.table.set_ceiling(worse, none)
      }

      continue
    }
  }
}

test "a larger table's repair costs what the textbook method says" (seed: u64) {
  var model = random_model(seed, max_cells: 100, max_grades: 12)

  // The library's flows have 32 bits.
  for at, cell in copy model.table.cells {
    model.table.set_cost(at, StepCost { up: cell.cost.up % 100, down: cell.cost.down % 100 })
  }

  repair = repair_past_obstacles(edit model, :either_way, unlocks_better: seed % 2 == 0)
  grades = repair.table.cells.map(cell => cell.grade)
  expect model.violations(grades).is_empty()
  expect repair.cost == model.price(grades).0 and repair.cost == least_cost(model)
  expect every at, cell in model.table.cells { not cell.is_locked or grades[at] == cell.grade }
  expect repair.table.repair().table == repair.table
}

test "a larger table's repair has the very grades that the textbook method gives" (seed: u64) {
  set_time_limit(120s)
  var model = random_model(seed, max_cells: 100, max_grades: 12)
  repair = repair_past_obstacles(edit model, :either_way, unlocks_better: false)
  best = best_grades(model, :either_way)
  expect repair.table.cells.map(cell => cell.grade) == best
  expect repair.cost == model.price(best).0
}

test "so has one with bounds, in any direction" (seed: u64, direction: Direction) {
  set_time_limit(120s)
  var model = random_bounded_model(seed, max_cells: 60, max_grades: 12)
  repair = repair_past_obstacles(edit model, direction, unlocks_better: true)
  best = best_grades(model, direction)
  expect repair.table.cells.map(cell => cell.grade) == best and model.is_consistent(best)
  expect repair.cost == model.price(best).0
}
