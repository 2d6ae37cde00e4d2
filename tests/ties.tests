// Checks the very grades of repairs that are too large to try every rival of, at any cost. The
// textbook network has a node for each cell and threshold. Its weights put cost before steps and
// steps before severity, so that just one cut is the least.
import monotone { Direction }
import ./model { Model, random_bounded_model, random_model }

// More than all of the other capacities together.
const uncuttable: i128 = i128(1) << 100

// Edges come in pairs, so `edge ^ 1` is the way back.
type Network { edges_from: List<List<Int>>, targets: List<Int> = [], room: List<i128> = [] }

fn Network.add(edit self, from: Int, to: Int, capacity: i128) {
  @edges_from[from].push(@targets.size)
  @edges_from[to].push(@targets.size + 1)
  @targets.extend([to, from])
  @room.extend([capacity, 0])
}

// Fills shortest paths until there are none, and flags the nodes that the source still reaches.
fn Network.source_side(edit self, source: Int, sink: Int) -> List<Bool> {
  loop {
    var came_by = List.filled(@edges_from.size, -1), queue: List<Int> = [source], done = 0
    while done < queue.size and came_by[sink] < 0 {
      for edge in @edges_from[queue[done]] {
        target = @targets[edge]
        if @room[edge] > 0 and target != source and came_by[target] < 0 {
          came_by[target] = edge
          queue.push(target)
        }
      }

      done += 1
    }

    if came_by[sink] < 0 { return came_by.map(edge => edge >= 0) }

    var path = List<Int>(), node = sink, amount = uncuttable
    while node != source {
      path.push(came_by[node])
      amount = min(amount, @room[came_by[node]])
      node = @targets[came_by[node] ^ 1]
    }

    for edge in path {
      @room[edge] -= amount
      @room[edge ^ 1] += amount
    }
  }
}

fn best_grades(model: Model, direction: Direction) -> List<Size?> {
  (cells, thresholds) = (model.table.cells, model.table.grades.size - 1)
  (source, sink) = (cells.size * thresholds, cells.size * thresholds + 1)
  scale = i128(sink) + 1  // This is more than the steps or the sum of grades in any repair.

  // A node is on the source's side if its cell ends above its threshold.
  var network = Network { edges_from: List.filled(sink + 1, List<Int>()) }
  for at, cell in cells {
    for threshold in 0..thresholds {
      node = at * thresholds + threshold
      if threshold > 0 { network.add(node, node - 1, uncuttable) }
      for other in 0..cells.size {
        if model.is_no_worse[at][other] {
          network.add(node, other * thresholds + threshold, uncuttable)
        }
      }

      if cell.floor is some(floor) and floor > threshold { network.add(source, node, uncuttable) }
      if cell.ceiling is some(ceiling) and ceiling <= threshold {
        network.add(node, sink, uncuttable)
      }

      grade = cell.grade else continue
      is_held = cell.is_locked
        or (direction == :raise_only and grade > threshold)
        or (direction == :lower_only and grade <= threshold)
      cost = if grade > threshold { cell.cost.down } else { cell.cost.up }
      weight = if is_held { uncuttable } else { (scale * cost + 1) * scale }
      if grade > threshold {
        network.add(source, node, weight + 1)
      } else {
        network.add(node, sink, weight - 1)
      }
    }
  }

  is_above = network.source_side(source, sink)
  List.filled_by(cells.size, at => {
    cells[at].grade.map(_ => is_above[at * thresholds..(at + 1) * thresholds].count(flag => flag))
  })
}

test "a larger table's repair has the very grades that the textbook method gives" (seed: u64) {
  set_time_limit(120s)
  var model = random_model(seed, max_cells: 100, max_grades: 12)
  loop {
    repair = model.table.repair() catch obstacle {
      model.table.unlock(obstacle.violation.worse)
      continue
    }

    best = best_grades(model, :either_way)
    expect repair.table.cells.map(cell => cell.grade) == best
    expect repair.cost == model.price(best).0
    return
  }
}

test "so has one with bounds, in any direction" (seed: u64, direction: Direction) {
  set_time_limit(120s)
  var model = random_bounded_model(seed, max_cells: 60, max_grades: 12)

  // Each obstacle loses one of its demands in turn, so that every table gets repaired.
  loop {
    repair = model.table.repair(direction) catch obstacle {
      expect model.is_obstacle(obstacle, direction)
      (better, worse) = (obstacle.violation.better, obstacle.violation.worse)
      match (obstacle.at_least.kind, obstacle.at_most.kind) {
        (:lock, _) => model.table.unlock(better)
        (_, :lock) => model.table.unlock(worse)
        (:floor, _) => model.table.set_floor(better, none)
        else => model.table.set_ceiling(worse, none)
      }

      continue
    }

    best = best_grades(model, direction)
    expect repair.table.cells.map(cell => cell.grade) == best and model.is_consistent(best)
    expect repair.cost == model.price(best).0
    return
  }
}
