// Finds a maximum flow by the push-relabel method. Each node starts with an excess, which may be
// negative, and a link can carry any amount from its better end to its worse end. As much excess as
// possible is moved to the nodes that are short.
//
// `graph.Network.max_flow` won't do, since its capacities have 32 bits and a link here has no
// limit.
import ./order { Link }
import ./spread

// How much each link carries, and which nodes have no way to send more to a node that's short. For
// each of the others, `distances` says how many links long the shortest such way is.
pub data Flow { amounts: List<i128>, is_cut_off: List<Bool>, distances: List<Size> }

// A link as it's seen from one of its ends. Going backward returns flow that the link carries.
data Arc { target: Size, link: Size, is_forward: Bool }

type Network {
  // A node's arcs are `arcs[first_arc[node]..first_arc[node + 1]]`.
  arcs: List<Arc>,
  first_arc: List<Size>,
  amounts: List<i128>,
  excesses: List<i128>,

  // A node's height is at most its distance from a node that's short, and flow only goes downhill.
  // A node that's cut off has the number of nodes as its height.
  heights: List<Size>,
}

pub fn maximum_flow(links: [Link], excesses: [i128]) -> Flow {
  var network = Network.new(links, excesses)
  loop {
    active = network.measure_heights()
    if active.is_empty() { break }
    network.drain(active)
  }

  is_cut_off = network.heights.map(height => height == excesses.size)
  Flow { amounts: take network.amounts, is_cut_off, distances: take network.heights }
}

fn Network.new(links: [Link], take excesses: List<i128>) -> Network {
  // Each entry starts at the end of its node's arcs, and moves back as they're filled in.
  var first_arc = List.filled(excesses.size + 1, Size(0))
  for link in links {
    first_arc[link.better] += 1
    first_arc[link.worse] += 1
  }

  for node in 1..first_arc.size { first_arc[node] += first_arc[node - 1] }

  var arcs = List.filled(2 * links.size, Arc { target: 0, link: 0, is_forward: false })
  for at, link in links {
    first_arc[link.better] -= 1
    arcs[first_arc[link.better]] = Arc { target: link.worse, link: at, is_forward: true }
    first_arc[link.worse] -= 1
    arcs[first_arc[link.worse]] = Arc { target: link.better, link: at, is_forward: false }
  }

  amounts = spread.first_amounts(links, edit excesses)
  Network { arcs, first_arc, amounts, excesses, heights: [] }
}

// Sets each height to the exact distance, by a search back from the nodes that are short. Returns
// the nodes that have an excess and aren't cut off, nearest first.
fn Network.measure_heights(edit self) -> List<Size> {
  cut_off = @excesses.size
  @heights = List.filled(@excesses.size, cut_off)
  var queue = List<Size>(), done = 0
  for node, excess in @excesses {
    if excess < 0 {
      @heights[node] = 0
      queue.push(node)
    }
  }

  while done < queue.size {
    node = queue[done]
    done += 1
    for arc in @arcs[@first_arc[node]..@first_arc[node + 1]] {
      if @heights[arc.target] == cut_off and (not arc.is_forward or @amounts[arc.link] > 0) {
        @heights[arc.target] = @heights[node] + 1
        queue.push(arc.target)
      }
    }
  }

  queue.filter(node => @excesses[node] > 0)
}

// Moves excess downhill, farthest first, so that it gathers into large pushes. Heights drift from
// the true distances as it goes, so it stops when it has done about as much work as measuring them
// again would take.
fn Network.drain(edit self, active: [Size]) {
  var queue = Deque<Size>(), budget = @arcs.size
  for node in reverse active { queue.push_back(node) }
  while budget > 0 and queue.pop_front() is some(node) {
    budget -= 1 + @first_arc[node + 1] - @first_arc[node]
    lowest = @push_downhill(node, edit queue)
    if @excesses[node] > 0 {
      @heights[node] = min(lowest + 1, @excesses.size)
      if @heights[node] < @excesses.size { queue.push_back(node) }
    }
  }
}

// Pushes a node's excess to its lower neighbors, and queues those that now have some. If any is
// left, it returns the least height of a neighbor that could take it.
fn Network.push_downhill(edit self, node: Size, edit queue: Deque<Size>) -> Size {
  var lowest = @excesses.size
  for arc in @arcs[@first_arc[node]..@first_arc[node + 1]] {
    if not @is_open(arc) { continue }

    if @heights[arc.target] < @heights[node] {
      amount = @amount_to_push(node, arc)
      if @excesses[arc.target] == 0 { queue.push_back(arc.target) }
      @amounts[arc.link] += if arc.is_forward { amount } else { -amount }
      @excesses[arc.target] += amount
      @excesses[node] -= amount
      if @excesses[node] == 0 { break }
    }

    if @is_open(arc) { lowest = min(lowest, @heights[arc.target]) }
  }

  lowest
}

fn Network.is_open(self, arc: Arc) -> Bool { arc.is_forward or @amounts[arc.link] > 0 }

// A node that's short gets no more than it lacks. Otherwise a node with many such neighbors would
// hand all of its excess to each in turn, and wait for the rest to come back.
fn Network.amount_to_push(self, node: Size, arc: Arc) -> i128 {
  var amount = @excesses[node]
  if not arc.is_forward { amount = min(amount, @amounts[arc.link]) }
  if @excesses[arc.target] < 0 { amount = min(amount, -@excesses[arc.target]) }
  amount
}
