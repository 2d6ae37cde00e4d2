// Why a flow that passes the check shows that its cut is the best, and the largest of the best.
part of cut

// Whether both ends move alike, for each of the first `count` links that carries something.
spec fn is_level(links: [Link], amounts: [i128], steps: [Int], count: Int) -> Bool {
  count <= links.size and count <= amounts.size and every at in 0..count {
    links[at].better < steps.size
      and links[at].worse < steps.size
      and (amounts[at] <= 0 or steps[links[at].better] == steps[links[at].worse])
  }
}

// Whether no node that's short is moved.
spec fn spares_the_short(excesses: [i128], steps: [Int]) -> Bool {
  steps.size == excesses.size and every node, excess in excesses { excess >= 0 or steps[node] == 0 }
}

proof fn weighted_after_edit(before: [i128], after: [i128], edited: Int, steps: [Int]) {
  require 0 <= edited < steps.size, before.size == steps.size, after.size == steps.size
  require every at in 0..steps.size { at == edited or after[at] == before[at] }
  claim weighted(after, steps)
    == weighted(before, steps) + (after[edited] - before[edited]) * steps[edited]

  sum_differs_at(
    range_list(0, steps.size),
    edited,
    at => term(before, steps, at),
    at => term(after, steps, at),
  )
}

proof fn weighted_signs_agree(weights: [i128], steps: [Int]) {
  require weights.size == steps.size
  require every at, step in steps {
    (weights[at] >= 0 and step >= 0) or (weights[at] <= 0 and step <= 0)
  }

  claim weighted(weights, steps) >= 0
  claim weighted(weights, steps) > 0 or spares_the_short(weights, steps)

  prove every at in 0..steps.size { term(weights, steps, at) >= 0 }
}

// Following outlets ends at a node that isn't moved down, and no node on the way is below its
// outlet.
proof fn held_up_by_outlets(outlets: [Size], distances: [Size], steps: [Int], node: Int) {
  require distances.size == outlets.size, steps.size == outlets.size, 0 <= node < outlets.size
  require every at, outlet in outlets {
    outlet < outlets.size
      and (steps[at] >= 0 or (distances[outlet] < distances[at] and steps[outlet] <= steps[at]))
  }

  decreases distances[node]
  claim steps[node] >= 0

  if steps[node] < 0 { held_up_by_outlets(outlets, distances, steps, outlets[node]) }
}
