// Splits nodes into an upper and a lower side by a minimum cut. Each node has a gain for being on
// the upper side, and a link forbids its better end to be there without its worse end.

part proofs/cut

import ./flow { Flow }
import ./order { Link }

// Flags the nodes of the upper side that gains the most. Of several, it's the largest.
pub fn best_upper_side(links: [Link], gains: [i128]) -> List<Bool> {
  claim is_best_side(links, gains, result) and is_largest_side(links, gains, result)

  found = flow.maximum_flow(links, gains)
  if not is_maximal(links, gains, found) { panic("the flow solver stopped short of a minimum cut") }
  found.is_cut_off
}

// A flow shows that a cut is the best one if no flow crosses it, no link leaves the upper side, and
// only the upper side has excess left while only the lower side is short. It's the largest of the
// best if all of the lower side drains. The solver needs no proof of its own, since each of its
// answers has to pass this.
fn is_maximal(links: [Link], gains: [i128], found: Flow) -> Bool {
  claim if result { is_best_side(links, gains, found.is_cut_off) }
  claim if result { is_largest_side(links, gains, found.is_cut_off) }

  is_upper = found.is_cut_off
  if found.amounts.size != links.size or is_upper.size != gains.size { return false }

  var excesses = copy gains
  for at, link in links {
    invariant every shift: Numbers {
      if is_shift(links, is_upper, shift.items) {
        weighted(excesses, shift.items) <= weighted(gains, shift.items)
      }
    }

    invariant every shift: Numbers {
      if is_shift(links, is_upper, shift.items)
          and weighted(excesses, shift.items) == weighted(gains, shift.items) {
        is_level(links, found.amounts, shift.items, at)
      }
    }

    amount = found.amounts[at]
    if amount < 0 { return false }
    if is_upper[link.better] != is_upper[link.worse] and (is_upper[link.better] or amount > 0) {
      return false
    }

    spec before = excesses
    excesses[link.better] -= amount
    spec between = excesses
    excesses[link.worse] += amount
    prove every shift: Numbers {
      if is_shift(links, is_upper, shift.items) {
        weighted(excesses, shift.items) <= weighted(before, shift.items)
          and (weighted(excesses, shift.items) < weighted(before, shift.items)
            or amount == 0
            or shift.items[link.better] == shift.items[link.worse])
      }
    } by {
      weighted_after_edit(before, between, link.better, shift.items)
      weighted_after_edit(between, excesses, link.worse, shift.items)
    }
  }

  for node, excess in excesses {
    if (excess < 0 and is_upper[node]) or (excess > 0 and not is_upper[node]) { return false }
  }

  prove every shift: Numbers {
    if is_shift(links, is_upper, shift.items) {
      weighted(excesses, shift.items) >= 0
        and (weighted(excesses, shift.items) > 0 or spares_the_short(excesses, shift.items))
    }
  } by {
    weighted_signs_agree(excesses, shift.items)
  }

  lower_side_drains(links, found, excesses)
}

// Whether each lower node is short, or could send more to one that is. It would then cost something
// to move any of them up.
fn lower_side_drains(links: [Link], found: Flow, excesses: [i128]) -> Bool {
  proved require found.amounts.size == links.size and found.is_cut_off.size == excesses.size
  proved require is_closed(links, found.is_cut_off)
  claim if result {
    every shift: Numbers {
      if is_shift(links, found.is_cut_off, shift.items)
          and is_level(links, found.amounts, shift.items, links.size)
          and spares_the_short(excesses, shift.items) {
        lowers_nothing(shift.items)
      }
    }
  }

  (is_upper, distances) = (found.is_cut_off, found.distances)
  if distances.size != excesses.size { return false }

  // A node's outlet is a nearer one that it can send more to, or else is itself.
  var outlets = List.filled_by(excesses.size, node => Size(node))
  for at, link in links {
    invariant outlets.size == excesses.size and every outlet in outlets { outlet < outlets.size }
    invariant every shift: Numbers {
      if is_shift(links, is_upper, shift.items)
          and is_level(links, found.amounts, shift.items, links.size) {
        every node, outlet in outlets { shift.items[outlet] <= shift.items[node] }
      }
    }

    if is_upper[link.better] or is_upper[link.worse] { continue }
    if distances[link.worse] < distances[link.better] {
      outlets[link.better] = link.worse
    } else if distances[link.better] < distances[link.worse] and found.amounts[at] > 0 {
      outlets[link.worse] = link.better
    }
  }

  for node, outlet in outlets {
    if not is_upper[node] and excesses[node] >= 0 and distances[outlet] >= distances[node] {
      return false
    }
  }

  prove every shift: Numbers {
    if is_shift(links, is_upper, shift.items)
        and is_level(links, found.amounts, shift.items, links.size)
        and spares_the_short(excesses, shift.items) {
      lowers_nothing(shift.items)
    }
  } by {
    prove every node in 0..outlets.size { shift.items[node] >= 0 } by {
      held_up_by_outlets(outlets, distances, shift.items, node)
    }
  }

  true
}

// The claims are written in terms of these definitions.

pub spec data Numbers { items: List<Int> }

// Whether the upper side is allowed, and no shift toward it loses anything. That's more than being
// the best cut, which is only about shifts of one step.
pub spec fn is_best_side(links: [Link], gains: [i128], is_upper: [Bool]) -> Bool {
  is_upper.size == gains.size and is_closed(links, is_upper) and every shift: Numbers {
    if is_shift(links, is_upper, shift.items) { weighted(gains, shift.items) >= 0 }
  }
}

// Whether a shift gains something if it moves any node down. So of the best sides, none has a node
// that this one lacks.
pub spec fn is_largest_side(links: [Link], gains: [i128], is_upper: [Bool]) -> Bool {
  every shift: Numbers {
    if is_shift(links, is_upper, shift.items) {
      weighted(gains, shift.items) > 0 or lowers_nothing(shift.items)
    }
  }
}

pub spec fn lowers_nothing(steps: [Int]) -> Bool {
  every step in steps { step >= 0 }
}

// Whether no link leaves the upper side.
pub spec fn is_closed(links: [Link], is_upper: [Bool]) -> Bool {
  every link in links {
    link.better < is_upper.size
      and link.worse < is_upper.size
      and (is_upper[link.worse] or not is_upper[link.better])
  }
}

// A shift moves the upper nodes up and the lower ones down. Along a link within one side, it never
// raises the worse end above the better one.
pub spec fn is_shift(links: [Link], is_upper: [Bool], steps: [Int]) -> Bool {
  steps.size == is_upper.size
    and (every node, step in steps {
      if is_upper[node] { step >= 0 } else { step <= 0 }
    })
    and every link in links {
      link.better < steps.size
        and link.worse < steps.size
        and (is_upper[link.better] != is_upper[link.worse]
          or steps[link.better] >= steps[link.worse])
    }
}

pub spec fn weighted(weights: [i128], steps: [Int]) -> Int {
  range_list(0, steps.size).sum(at => term(weights, steps, at))
}

pub spec fn term(weights: [i128], steps: [Int], at: Int) -> Int {
  if 0 <= at < weights.size and at < steps.size { weights[at] * steps[at] } else { 0 }
}
