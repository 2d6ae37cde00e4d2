import graph
import ./core/order { Link, Order }
import ./input_error { InputError }
import ./names { are_distinct }

// One input of a table, such as likelihood or impact, with the levels that it can take.
pub type Axis {
  pub readonly name: Text,
  pub readonly levels: List<Text>,
  internal readonly order: Order,
  positions: Map<Text, Size>,
}
  claim @order.size == @levels.size and @levels.size > 0
  claim every a in 0..@levels.size {
    every b in 0..a { @levels[a] != @levels[b] }
  }
  claim every level, position in @positions {
    position < @levels.size and @levels[position] == level
  }
  claim every level in @levels { @positions.has(level) }

Axis is Equal

// An axis whose levels are listed from the best input to the worst.
pub fn Axis.ordered(name: Str, levels: [Text]) -> Axis fails InputError {
  claim succeeds == are_levels(levels)
  claim if succeeds { result.name == name and result.levels == levels }
  claim if succeeds {
    every a in 0..levels.size {
      every b in 0..levels.size { result.is_no_worse(a, b) == (a <= b) }
    }
  }

  if levels.is_empty() { fail :no_levels(name) }
  if names.first_repeat(levels) is some(level) { fail :repeated_level(name, level) }
  Axis { name, levels, order: Order.chain(levels.size), positions: names.positions_of(levels) }
}

// An axis on which only some levels can be compared. Each pair is a better level and then a worse
// one, and whatever follows from the pairs counts too. The levels can be listed in any order.
pub fn Axis.partly_ordered(name: Str, levels: [Text], pairs: [(Text, Text)]) -> Axis
    fails InputError {
  claim if succeeds { result.levels == levels }
  claim if succeeds {
    every a in 0..levels.size {
      every b in 0..levels.size {
        result.is_paired(a, b) == (a != b and pairs.has((levels[a], levels[b])))
      }
    }
  }

  var axis = Axis.ordered(name, levels), links = List<Link>()
  for done, (better, worse) in pairs {
    invariant links.size == done
    invariant every at, link in links {
      link.better < levels.size
        and link.worse < levels.size
        and pairs[at] == (levels[link.better], levels[link.worse])
    }

    links.push(Link { better: axis.position_of(better), worse: axis.position_of(worse) })
  }

  // Pairing a level with itself says nothing.
  links.retain(link => link.better != link.worse)
  ranks = axis.ranks_under(links)
  links.sort_by(link => ranks[link.better])
  axis.order = Order.of_links(levels.size, links)
  axis
}

// Where a level is in `levels`.
pub fn Axis.position_of(self, level: Str) -> Size fails InputError {
  claim succeeds == @levels.has(level)
  claim if succeeds { result < @levels.size and @levels[result] == level }

  @positions.get(level) else fail :unknown_level(@name, level)
}

// Numbers the levels so that every link leads to a higher number. A circle is refused because it's
// most likely a pair that was written backward, and would force its levels to have equal grades.
fn Axis.ranks_under(self, links: [Link]) -> List<Size> fails InputError {
  var worse_levels = List.filled(@levels.size, List<Int>())
  for link in links { worse_levels[link.better].push(link.worse) }

  worst_first = graph.Graph.of_lists(worse_levels).reverse_toposort() catch cycle {
    fail :circular_order(@name, cycle.nodes.map(level => @levels[level]))
  }

  var ranks = List.filled(@levels.size, Size(0))
  for rank, level in worst_first.reversed() { ranks[level] = rank }
  ranks
}

// Whether there's at least one level, and each has its own name.
pub spec fn are_levels(levels: [Text]) -> Bool { levels.size > 0 and are_distinct(levels) }

// Whether level `a` is directly before `b`.
pub spec fn Axis.is_paired(self, a: Int, b: Int) -> Bool { @order.has_link(a, b) }

// Whether level `a` is `b`, or a run of such pairs leads from it to `b`.
pub spec fn Axis.is_no_worse(self, a: Int, b: Int) -> Bool { @order.leads(a, b) }
