// Checks tables that are too large to try every repair of, against the textbook method: one network
// with a node for each cell and threshold, cut by the standard library's own maximum flow.
import graph
import monotone { StepCost }
import ./model { Model, random_model }

// More than any repair costs here.
const uncuttable: u32 = 1_000_000_000

fn least_cost(model: Model) -> Int {
  (cells, thresholds) = (model.table.cells, model.table.grades.size - 1)
  (source, sink) = (cells.size * thresholds, cells.size * thresholds + 1)

  // A node is on the source's side if its cell ends above its threshold.
  var edges = List<(Int, Int)>(), capacities = List<u32>()
  for at, cell in cells {
    for threshold in 0..thresholds {
      node = at * thresholds + threshold
      var implied = List<Int>()
      if threshold > 0 { implied.push(node - 1) }
      for other in 0..cells.size {
        if model.is_no_worse[at][other] { implied.push(other * thresholds + threshold) }
      }

      edges.extend(implied.map(target => (node, target)))
      capacities.grow_by(implied.size, uncuttable)

      grade = cell.grade else continue
      edges.push(if grade > threshold { (source, node) } else { (node, sink) })
      cost = if grade > threshold { cell.cost.down } else { cell.cost.up }
      capacities.push(if cell.is_locked { uncuttable } else { cost })
    }
  }

  network = graph.Network.from_edges(sink + 1, edges) else panic("the edges are in range")
  network.max_flow(source, sink, capacities).total
}

test "a larger table's repair costs what the textbook method says" (seed: u64) {
  var model = random_model(seed, max_cells: 100, max_grades: 12)

  // The library's flows have 32 bits.
  for at, cell in copy model.table.cells {
    model.table.set_cost(at, StepCost { up: cell.cost.up % 100, down: cell.cost.down % 100 })
  }

  // Each obstacle is removed in turn, as a user would, so that every table gets repaired.
  loop {
    repair = model.table.repair() catch obstacle {
      (better, worse) = (obstacle.violation.better, obstacle.violation.worse)
      expect model.violations(model.locked_grades()).has((better, worse))
      model.table.unlock(if seed % 2 == 0 { better } else { worse })
      continue
    }

    grades = repair.table.cells.map(cell => cell.grade)
    expect model.violations(grades).is_empty()
    expect repair.cost == model.price(grades).0 and repair.cost == least_cost(model)
    expect every at, cell in model.table.cells { not cell.is_locked or grades[at] == cell.grade }
    expect repair.table.repair().table == repair.table
    return
  }
}
