part proofs/axis

import graph
import ./core/order { Link, Order, is_linked }
import ./input_error { InputError }
import ./names { are_distinct }

// One input of a table, such as likelihood or impact, with the levels that it can take.
pub type Axis {
  pub readonly name: Text,
  pub readonly levels: List<Text>,
  // These are the same order. `as_given` has a link for each pair that was given, and `reduced`
  // lacks those that follow from the others. orders.stet says why a table needs both.
  internal readonly as_given: Order,
  internal readonly reduced: Order,
  positions: Map<Text, Size>,
}
  claim @as_given.size == @levels.size and @levels.size > 0
  claim @reduced.is_same_as(@as_given)
  claim every a in 0..@levels.size {
    every b in 0..a { @levels[a] != @levels[b] }
  }
  claim every level, position in @positions {
    position < @levels.size and @levels[position] == level
  }
  claim every level in @levels { @positions.has(level) }

Axis is Equal

// An axis whose levels are listed from the best input to the worst.
pub fn Axis.ordered(name: Str, levels: [Text]) -> Axis fails InputError {
  claim succeeds == are_levels(levels)
  claim if succeeds { result.name == name and result.levels == levels }
  claim if succeeds {
    every a in 0..levels.size {
      every b in 0..levels.size { result.is_no_worse(a, b) == (a <= b) }
    }
  }

  if levels.is_empty() { fail :no_levels(name) }
  if names.first_repeat(levels) is some(level) { fail :repeated_level(name, level) }

  order = Order.chain(levels.size)
  Axis { name, levels, as_given: order, reduced: order, positions: names.positions_of(levels) }
}

// An axis on which only some levels can be compared. Each pair is a better level and then a worse
// one, and whatever follows from the pairs counts too. The levels can be listed in any order.
pub fn Axis.partly_ordered(name: Str, levels: [Text], pairs: [(Text, Text)]) -> Axis
    fails InputError {
  // Good levels and pairs are refused only for a circle that's really there, and every circle is.
  spec is_well_named = are_levels(levels) and are_pairs_of(levels, pairs)
  claim if succeeds { is_well_named }
  claim if fails problem {
    not is_well_named or (problem is :circular_order(_, circle) and is_circle(pairs, circle))
  }

  claim if succeeds {
    every circle: List<Text> { not is_circle(pairs, circle) }
  }

  claim if succeeds { result.name == name and result.levels == levels }
  claim if succeeds {
    every a in 0..levels.size {
      every b in 0..levels.size {
        result.is_paired(a, b) == (a != b and pairs.has((levels[a], levels[b])))
      }
    }
  }

  var axis = Axis.ordered(name, levels), links = List<Link>()
  for done, (better, worse) in pairs {
    invariant links.size == done
    invariant every at, link in links {
      link.better < levels.size
        and link.worse < levels.size
        and pairs[at] == (levels[link.better], levels[link.worse])
    }

    links.push(Link { better: axis.position_of(better), worse: axis.position_of(worse) })
  }

  links = tidied(links)
  ranks = ranks_under(levels.size, links) catch circle {
    fail :circular_order(name, circle.nodes.map(level => levels[level]))
  }

  prove every circle: List<Text> { not is_circle(pairs, circle) } by {
    ranks_rule_out_circle(levels, pairs, links, ranks, circle)
  }

  links.sort_by(link => ranks[link.better])
  axis.as_given = Order.of_links(levels.size, links)
  axis.reduced = axis.as_given.reduced()
  axis
}

// Where a level is in `levels`.
pub fn Axis.position_of(self, level: Str) -> Size fails InputError {
  claim succeeds == @levels.has(level)
  claim if succeeds { result < @levels.size and @levels[result] == level }

  @positions.get(level) else fail :unknown_level(@name, level)
}

// Pairing a level with itself says nothing, and nor does a pair's place in the list, or a repeat.
fn tidied(links: [Link]) -> List<Link> {
  claim every link in result { link.better != link.worse and links.has(link) }
  claim every link in links { link.better == link.worse or result.has(link) }

  var kept = links.filter(link => link.better != link.worse)
  kept.sort()
  kept.dedup()
  kept
}

// Numbers the levels so that every link leads to a higher number. A circle is refused because it's
// most likely a pair that was written backward, and would force its levels to have equal grades.
fn ranks_under(level_count: Size, links: [Link]) -> List<Size> fails graph.Cycle {
  proved require every link in links { link.better < level_count and link.worse < level_count }
  claim if fails circle { is_linked_circle(links, circle.nodes) }
  claim if succeeds {
    result.size == level_count and every link in links { result[link.better] < result[link.worse] }
  }

  edges = links.map(link => (Int(link.better), Int(link.worse)))
  worse_levels = graph.Graph.from_edges(level_count, edges)
    else panic("an axis has at most 2^30 levels and pairs")
  worst_first = worse_levels.reverse_toposort() catch circle {
    if not goes_around(worse_levels, circle.nodes) { panic("the sort found a false circle") }
    prove every at, node in circle.nodes {
      edges.has((Int(node), Int(circle.nodes[after(at, circle.nodes.size)])))
    }

    fail circle
  }

  var ranks = List.filled(level_count, Size(0))
  for at, level in reverse worst_first {
    invariant every done in at..level_count {
      first = level_count - 1 - ranks[worst_first[done]]
      at <= first <= done and worst_first[first] == worst_first[done]
    }

    ranks[level] = level_count - 1 - at
  }

  // A rank stands for a level's first place in the sort, and its worse levels come before that.
  prove every level in 0..level_count {
    first = level_count - 1 - ranks[level]
    0 <= first < level_count and worst_first[first] == level
  }

  ranks
}

// The library doesn't claim that the circle it reports is real, so each one has to pass this.
fn goes_around(edges: graph.Graph, nodes: [u32]) -> Bool {
  claim if result {
    nodes.size > 0
      and every at, node in nodes { edges.has_edge(node, nodes[after(at, nodes.size)]) }
  }

  for at, node in nodes {
    if not edges.successors(node).has(nodes[(at + 1) % nodes.size]) { return false }
  }

  not nodes.is_empty()
}

// Whether there's at least one level, and each has its own name.
pub spec fn are_levels(levels: [Text]) -> Bool { levels.size > 0 and are_distinct(levels) }

// Whether each pair names two of the levels.
pub spec fn are_pairs_of(levels: [Text], pairs: [(Text, Text)]) -> Bool {
  every pair in pairs { levels.has(pair.0) and levels.has(pair.1) }
}

// Whether pairs of different levels lead from each level to the next, and from the last to the
// first.
pub spec fn is_circle(pairs: [(Text, Text)], circle: [Text]) -> Bool {
  circle.size > 0 and every at, level in circle {
    next = circle[after(at, circle.size)]
    level != next and pairs.has((level, next))
  }
}

pub spec fn after(at: Int, size: Int) -> Int {
  if at + 1 < size { at + 1 } else { 0 }
}

// Whether level `a` is directly before `b`.
pub spec fn Axis.is_paired(self, a: Int, b: Int) -> Bool { @as_given.has_link(a, b) }

// Whether level `a` is `b`, or a run of such pairs leads from it to `b`.
pub spec fn Axis.is_no_worse(self, a: Int, b: Int) -> Bool { @as_given.leads(a, b) }
