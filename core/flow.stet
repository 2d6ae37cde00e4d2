// Finds a maximum flow by Hochbaum's pseudoflow method. Each node starts with an excess, which may
// be negative, and a link can carry any amount from its better end to its worse end. As much excess
// as possible is moved to the nodes that are short.
//
// It's like the push-relabel method, except that the nodes that an excess has passed through stay
// joined in a tree. If the excess reaches a dead end, it leaves by any node of that tree. Pushing
// it back a link at a time would make a busy node look at all of its links for each dead end.
//
// `graph.Network.max_flow` won't do, since its capacities have 32 bits and a link here has no
// limit.
import ./order { Link }
import ./spread

// How much each link carries, and which nodes have no way to send more to a node that's short. For
// each of the others, `distances` says how many links long the shortest such way is.
pub data Flow { amounts: List<i128>, is_cut_off: List<Bool>, distances: List<Size> }

// A link as it's seen from one of its ends. Going backward returns flow that the link carries.
data Arc { target: Size, link: Size, is_forward: Bool }

type Network {
  // A node's arcs are `arcs[first_arc[node]..first_arc[node + 1]]`.
  arcs: List<Arc>,
  first_arc: List<Size>,
  amounts: List<i128>,
  excesses: List<i128>,

  // A node's height is at most its distance from a node that's short, and flow never goes uphill.
  // A node that's cut off has the number of nodes as its height.
  heights: List<Size>,
}

// The trees of one round. Only a root has an excess or is short, and no node is below its parent.
type Forest {
  // The arc to a node's parent is kept as the last of its arcs.
  parents: List<Size?>,

  // A node's arcs before this one lead to no lower node, and to no child of its own height.
  next_arcs: List<Size>,

  // The roots that have an excess, and how much more work the round may do.
  queue: Deque<Size>,
  budget: Int,
}

pub fn maximum_flow(links: [Link], excesses: [i128]) -> Flow {
  var network = Network.new(links, excesses)
  loop {
    active = network.measure_heights()
    if active.is_empty() { break }
    network.drain(active)
  }

  is_cut_off = network.heights.map(height => height == excesses.size)
  Flow { amounts: take network.amounts, is_cut_off, distances: take network.heights }
}

fn Network.new(links: [Link], take excesses: List<i128>) -> Network {
  // Each entry starts at the end of its node's arcs, and moves back as they're filled in.
  var first_arc = List.filled(excesses.size + 1, Size(0))
  for link in links {
    first_arc[link.better] += 1
    first_arc[link.worse] += 1
  }

  for node in 1..first_arc.size { first_arc[node] += first_arc[node - 1] }

  var arcs = List.filled(2 * links.size, Arc { target: 0, link: 0, is_forward: false })
  for at, link in links {
    first_arc[link.better] -= 1
    arcs[first_arc[link.better]] = Arc { target: link.worse, link: at, is_forward: true }
    first_arc[link.worse] -= 1
    arcs[first_arc[link.worse]] = Arc { target: link.better, link: at, is_forward: false }
  }

  amounts = spread.first_amounts(links, edit excesses)
  Network { arcs, first_arc, amounts, excesses, heights: [] }
}

// Sets each height to the exact distance, by a search back from the nodes that are short. Returns
// the nodes that have an excess and aren't cut off, nearest first.
fn Network.measure_heights(edit self) -> List<Size> {
  cut_off = @excesses.size
  @heights = List.filled(@excesses.size, cut_off)
  var queue = List<Size>(), done = 0
  for node, excess in @excesses {
    if excess < 0 {
      @heights[node] = 0
      queue.push(node)
    }
  }

  while done < queue.size {
    node = queue[done]
    done += 1
    for arc in @arcs[@first_arc[node]..@first_arc[node + 1]] {
      if @heights[arc.target] == cut_off and (not arc.is_forward or @amounts[arc.link] > 0) {
        @heights[arc.target] = @heights[node] + 1
        queue.push(arc.target)
      }
    }
  }

  queue.filter(node => @excesses[node] > 0)
}

// Moves excess downhill, farthest first, so that it gathers into large pushes. Heights drift from
// the true distances as it goes, so it stops when it has done about as much work as measuring them
// again would take.
fn Network.drain(edit self, active: [Size]) {
  var forest = Forest {
    parents: List.filled(@excesses.size, none),
    next_arcs: copy @first_arc,
    queue: Deque(),
    budget: @arcs.size + @excesses.size,
  }

  for node in reverse active { forest.queue.push_back(node) }

  var path = List<Size>()
  while forest.budget > 0 and forest.queue.pop_front() is some(root) {
    @find_way_down(root, edit path, edit forest)
    if not path.is_empty() {
      @hang_by(path, edit forest)
      @push_toward_root(root, edit forest)
    } else if @heights[root] < @excesses.size {
      forest.queue.push_back(root)
    }
  }
}

// Searches the part of a tree that's level with its root for an open arc to a lower node, and
// raises each node that has no way to one. `path` gets the nodes on the way, each of which is left
// by its next arc. It's empty if there's no way down.
fn Network.find_way_down(edit self, root: Size, edit path: List<Size>, edit forest: Forest) {
  path.clear()
  path.push(root)
  while path.last() is some(node) {
    if @next_step(node, edit forest) is some(target) {
      if @heights[target] < @heights[node] { return }
      path.push(target)
    } else {
      @heights[node] += 1
      forest.next_arcs[node] = @first_arc[node]
      _ = path.pop()
    }
  }
}

// Skips to a node's next arc that's open to a lower node, or leads to a child of the same height.
fn Network.next_step(self, node: Size, edit forest: Forest) -> Size? {
  height = @heights[node]
  for at in forest.next_arcs[node]..@first_arc[node + 1] {
    forest.budget -= 1
    arc = @arcs[at]
    if (@heights[arc.target] < height and @is_open(arc))
        or (@heights[arc.target] == height and forest.parents[arc.target] == node) {
      forest.next_arcs[node] = at
      return arc.target
    }
  }

  none
}

// Makes each node of a path the child of the next, and the last a child of the lower node. The arc
// to a node's old parent becomes its next arc, so that the search doesn't miss that new child.
fn Network.hang_by(edit self, path: [Size], edit forest: Forest) {
  for node in path {
    forest.parents[node] = @arcs[forest.next_arcs[node]].target
    @arcs.swap(forest.next_arcs[node], @first_arc[node + 1] - 1)
  }
}

// Pushes a node's excess from parent to parent. Where an arc can't take it all, the tree is split,
// and the rest stays behind at a new root.
fn Network.push_toward_root(edit self, start: Size, edit forest: Forest) {
  var node = start
  while @excesses[node] > 0 and forest.parents[node] is some(parent) {
    forest.budget -= 1
    arc = @arcs[@first_arc[node + 1] - 1]
    amount = if arc.is_forward { @excesses[node] } else { min(@excesses[node], @amounts[arc.link]) }
    had_excess = @excesses[parent] > 0
    @amounts[arc.link] += if arc.is_forward { amount } else { -amount }
    @excesses[node] -= amount
    @excesses[parent] += amount
    if @excesses[node] > 0 {
      forest.parents[node] = none
      forest.queue.push_back(node)
    }

    if forest.parents[parent] is none and @excesses[parent] > 0 and not had_excess {
      forest.queue.push_back(parent)
    }

    node = parent
  }
}

fn Network.is_open(self, arc: Arc) -> Bool { arc.is_forward or @amounts[arc.link] > 0 }
