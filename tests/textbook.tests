// Repairs a model by the textbook method, which is one minimum cut of a network with a node for
// each cell and threshold. It's for tables that are too large to try every repair of, and it shares
// no code with the package.
import graph
import monotone { Direction }
import ./model { Model }

// An edge with no cost can't be cut.
data Edge { from: Int, to: Int, cost: u32? = none }

// A node is on the source's side of a cut if its cell ends above its threshold.
data Network { thresholds: Int, source: Int, sink: Int, edges: List<Edge> }

fn network_for(model: Model, direction: Direction) -> Network {
  (cells, thresholds) = (model.table.cells, model.table.grades.size - 1)
  (source, sink) = (cells.size * thresholds, cells.size * thresholds + 1)
  var edges = List<Edge>()
  for at, cell in cells {
    for threshold in 0..thresholds {
      node = at * thresholds + threshold
      if threshold > 0 { edges.push(Edge { from: node, to: node - 1 }) }
      for other in 0..cells.size {
        if model.is_no_worse[at][other] {
          edges.push(Edge { from: node, to: other * thresholds + threshold })
        }
      }

      if cell.floor is some(floor) and floor > threshold {
        edges.push(Edge { from: source, to: node })
      }

      if cell.ceiling is some(ceiling) and ceiling <= threshold {
        edges.push(Edge { from: node, to: sink })
      }

      grade = cell.grade else continue
      if grade > threshold {
        is_held = cell.is_locked or direction == :raise_only
        edges.push(Edge {
          from: source,
          to: node,
          cost: if is_held { none } else { cell.cost.down },
        })
      } else {
        is_held = cell.is_locked or direction == :lower_only
        edges.push(Edge { from: node, to: sink, cost: if is_held { none } else { cell.cost.up } })
      }
    }
  }

  Network { thresholds, source, sink, edges }
}

// What the cheapest repair costs, by the standard library's maximum flow. That has 32 bits, so the
// repair has to cost less than a billion.
pub fn least_cost(model: Model) -> Int {
  network = network_for(model, :either_way)
  ends = network.edges.map(edge => (edge.from, edge.to))
  capacities = network.edges.map(edge => edge.cost else 1_000_000_000)
  flows = graph.Network.from_edges(network.sink + 1, ends) else panic("the edges are in range")
  flows.max_flow(network.source, network.sink, capacities).total
}

// More than all of the other capacities together.
const uncuttable: i128 = i128(1) << 100

// The very grades of the best repair, at any cost. The capacities put cost before steps and steps
// before severity, so that just one cut is the least.
pub fn best_grades(model: Model, direction: Direction) -> List<Size?> {
  network = network_for(model, direction)
  scale = i128(network.sink) + 1  // This is more than the steps or the sum of grades in any repair.
  var flow = Flow { edges_from: List.filled(network.sink + 1, List<Int>()) }
  for edge in network.edges {
    mildness = if edge.from == network.source { 1 } else { -1 }
    capacity = edge.cost.map(cost => (scale * cost + 1) * scale + mildness) else uncuttable
    flow.add(edge.from, edge.to, capacity)
  }

  (is_above, thresholds) = (flow.source_side(network.source, network.sink), network.thresholds)
  List.filled_by(model.table.cells.size, at => {
    grade = is_above[at * thresholds..(at + 1) * thresholds].count(flag => flag)
    model.table.cells[at].grade.map(_ => grade)
  })
}

// Edges come in pairs, so `edge ^ 1` is the way back.
type Flow { edges_from: List<List<Int>>, targets: List<Int> = [], room: List<i128> = [] }

fn Flow.add(edit self, from: Int, to: Int, capacity: i128) {
  @edges_from[from].push(@targets.size)
  @edges_from[to].push(@targets.size + 1)
  @targets.extend([to, from])
  @room.extend([capacity, 0])
}

// Fills shortest paths until there are none, and flags the nodes that the source still reaches.
fn Flow.source_side(edit self, source: Int, sink: Int) -> List<Bool> {
  loop {
    var came_by = List.filled(@edges_from.size, -1), queue: List<Int> = [source], done = 0
    while done < queue.size and came_by[sink] < 0 {
      for edge in @edges_from[queue[done]] {
        target = @targets[edge]
        if @room[edge] > 0 and target != source and came_by[target] < 0 {
          came_by[target] = edge
          queue.push(target)
        }
      }

      done += 1
    }

    if came_by[sink] < 0 { return came_by.map(edge => edge >= 0) }

    var path = List<Int>(), node = sink, amount = uncuttable
    while node != source {
      path.push(came_by[node])
      amount = min(amount, @room[came_by[node]])
      node = @targets[came_by[node] ^ 1]
    }

    for edge in path {
      @room[edge] -= amount
      @room[edge ^ 1] += amount
    }
  }
}
