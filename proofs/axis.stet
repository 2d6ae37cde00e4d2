// Why an axis whose levels can be ranked has no circle.
part of axis

spec fn is_linked_circle(links: [Link], nodes: [u32]) -> Bool {
  nodes.size > 0
    and every at, node in nodes { is_linked(links, node, nodes[after(at, nodes.size)]) }
}

spec fn rank_named(levels: [Text], ranks: [Size], name: Str) -> Int {
  at = levels.find_where(level => level == name) else return 0
  ranks.get(at) else 0
}

proof fn ranks_rule_out_circle(
  levels: [Text],
  pairs: [(Text, Text)],
  links: [Link],
  ranks: [Size],
  circle: [Text],
) {
  require ranks.size == levels.size, are_distinct(levels)
  require every link in links {
    link.better < ranks.size and link.worse < ranks.size and ranks[link.better] < ranks[link.worse]
  }

  require every pair in pairs {
    pair.0 == pair.1 or any link in links {
      pair.0 == levels[link.better] and pair.1 == levels[link.worse]
    }
  }

  claim not is_circle(pairs, circle)

  if is_circle(pairs, circle) {
    // Each pair leads to a higher rank, so no run of pairs comes back to where it began.
    prove every pair in pairs {
      pair.0 == pair.1 or rank_named(levels, ranks, pair.0) < rank_named(levels, ranks, pair.1)
    }

    no_endless_rise(
      circle.size,
      at => if 0 <= at < circle.size { rank_named(levels, ranks, circle[at]) } else { 0 },
      circle.size - 1,
    )
  }
}

proof fn no_endless_rise(size: Int, rank_at: fn(Int) -> Int, last: Int) {
  require 0 <= last < size, every at in 0..size { rank_at(at) < rank_at(after(at, size)) }
  decreases last
  claim rank_at(0) <= rank_at(last) < rank_at(after(last, size))

  if last > 0 { no_endless_rise(size, rank_at, last - 1) }
}
