// Splits nodes into an upper and a lower side by a minimum cut. Each node has a gain for being on
// the upper side, and a link forbids its better end to be there without its worse end.
import ./flow { Flow }
import ./order { Link }

// Flags the nodes of the upper side that gains the most. Of several, it's the largest.
pub fn best_upper_side(links: [Link], gains: [i128]) -> List<Bool> {
  claim is_best_side(links, gains, result)

  found = flow.maximum_flow(links, gains)
  if not is_maximal(links, gains, found) { panic("the flow solver stopped short of a minimum cut") }
  found.is_cut_off
}

// A flow shows that a cut is the best one if no flow crosses it, no link leaves the upper side, and
// only the upper side has excess left while only the lower side is short. The solver needs no proof
// of its own, since each of its answers has to pass this.
fn is_maximal(links: [Link], gains: [i128], found: Flow) -> Bool {
  claim if result { is_best_side(links, gains, found.is_cut_off) }

  is_upper = found.is_cut_off
  if found.amounts.size != links.size or is_upper.size != gains.size { return false }

  var excesses = copy gains
  for at, link in links {
    invariant excesses.size == gains.size and is_closed(links[..at], is_upper)
    invariant every shift: Numbers {
      if is_shift(links, is_upper, shift.items) {
        weighted(excesses, shift.items) <= weighted(gains, shift.items)
      }
    }

    amount = found.amounts[at]
    if amount < 0 { return false }
    if is_upper[link.better] != is_upper[link.worse] and (is_upper[link.better] or amount > 0) {
      return false
    }

    spec before = excesses
    excesses[link.better] -= amount
    spec between = excesses
    excesses[link.worse] += amount
    prove every shift: Numbers {
      if is_shift(links, is_upper, shift.items) {
        weighted(excesses, shift.items) <= weighted(before, shift.items)
      }
    } by {
      weighted_after_edit(before, between, link.better, shift.items)
      weighted_after_edit(between, excesses, link.worse, shift.items)
    }
  }

  for node, excess in excesses {
    if (excess < 0 and is_upper[node]) or (excess > 0 and not is_upper[node]) { return false }
  }

  prove every shift: Numbers {
    if is_shift(links, is_upper, shift.items) { weighted(excesses, shift.items) >= 0 }
  } by {
    weighted_signs_agree(excesses, shift.items)
  }

  true
}

// The claims are written in terms of these definitions.

pub spec data Numbers { items: List<Int> }

// Whether the upper side is allowed, and no shift toward it loses anything. That's more than being
// the best cut, which is only about shifts of one step.
pub spec fn is_best_side(links: [Link], gains: [i128], is_upper: [Bool]) -> Bool {
  is_upper.size == gains.size and is_closed(links, is_upper) and every shift: Numbers {
    if is_shift(links, is_upper, shift.items) { weighted(gains, shift.items) >= 0 }
  }
}

// Whether no link leaves the upper side.
pub spec fn is_closed(links: [Link], is_upper: [Bool]) -> Bool {
  every link in links {
    link.better < is_upper.size
      and link.worse < is_upper.size
      and (is_upper[link.worse] or not is_upper[link.better])
  }
}

// A shift moves the upper nodes up and the lower ones down. Along a link within one side, it never
// raises the worse end above the better one.
pub spec fn is_shift(links: [Link], is_upper: [Bool], steps: [Int]) -> Bool {
  steps.size == is_upper.size
    and (every node, step in steps {
      if is_upper[node] { step >= 0 } else { step <= 0 }
    })
    and every link in links {
      link.better < steps.size
        and link.worse < steps.size
        and (is_upper[link.better] != is_upper[link.worse]
          or steps[link.better] >= steps[link.worse])
    }
}

pub spec fn weighted(weights: [i128], steps: [Int]) -> Int {
  range_list(0, steps.size).sum(at => term(weights, steps, at))
}

pub spec fn term(weights: [i128], steps: [Int], at: Int) -> Int {
  if 0 <= at < weights.size and at < steps.size { weights[at] * steps[at] } else { 0 }
}

proof fn weighted_after_edit(before: [i128], after: [i128], edited: Int, steps: [Int]) {
  require 0 <= edited < steps.size, before.size == steps.size, after.size == steps.size
  require every at in 0..steps.size { at == edited or after[at] == before[at] }
  claim weighted(after, steps)
    == weighted(before, steps) + (after[edited] - before[edited]) * steps[edited]

  sum_differs_at(
    range_list(0, steps.size),
    edited,
    at => term(before, steps, at),
    at => term(after, steps, at),
  )
}

proof fn weighted_signs_agree(weights: [i128], steps: [Int]) {
  require weights.size == steps.size
  require every at, step in steps {
    (weights[at] >= 0 and step >= 0) or (weights[at] <= 0 and step <= 0)
  }

  claim weighted(weights, steps) >= 0
}
