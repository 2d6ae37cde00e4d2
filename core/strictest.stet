// Finds the cell that limits each cell most strictly: the one with the lowest `high` after it, or
// the one with the highest `low` before it.
//
// Which of several equally strict cells is found depends on the links that are followed. If that
// doesn't matter, leave out `tie_breakers`. If it does, pass factors of the order. The cell is then
// the one that their product's links would give, though those links are never made.
part of limits

// For each cell, the one with the lowest `high` among itself and the cells after it.
pub fn strictest_after(order: Order, ranges: [Range], tie_breakers: [Order] = []) -> List<Size> {
  proved require ranges.size == order.size and can_break_ties(tie_breakers, order)
  claim are_strictest_after(order, ranges, result)

  turns = List.filled_by(tie_breakers.size, at => Size(tie_breakers.size - 1 - at))
  find_strictest(order, ranges, tie_breakers, turns)
}

// For each cell, the one with the highest `low` among itself and the cells before it.
pub fn strictest_before(order: Order, ranges: [Range], tie_breakers: [Order] = []) -> List<Size> {
  proved require ranges.size == order.size and can_break_ties(tie_breakers, order)
  claim are_strictest_before(order, ranges, result)

  // It's the same search upside down. A reversed product lists its factors' links in the opposite
  // order too, so they take their turns the other way round.
  turns = List.filled_by(tie_breakers.size, at => Size(at))
  find_strictest(order.reversed(), mirrored(ranges), product.reversed(tie_breakers), turns)
}

// Follows the factors in the given turns, and then the order's own links until nothing changes.
// Given how an Order lists its links, only the first pass along each changes anything.
fn find_strictest(order: Order, ranges: [Range], factors: [Order], turns: [Size]) -> List<Size> {
  proved require ranges.size == order.size and can_break_ties(factors, order)
  proved require every at in turns { at < factors.size }
  claim are_strictest_after(order, ranges, result)

  var guesses = List.filled_by(order.size, cell => Size(cell))
  for at in turns {
    (blocks, stride) = (product.size(factors[..at]), product.size(factors[at + 1..]))
    proof factor_is_repeated(order, factors, at)
    _ = pass_back(factors[at], blocks, stride, proof_only(order), ranges, edit guesses)
  }

  while pass_back(order, 1, 1, proof_only(order), ranges, edit guesses) {}

  prove every cell, guess in guesses {
    every other in 0..order.size {
      if order.leads(cell, other) { ranges[guess].high <= ranges[other].high }
    }
  } by {
    rises_along(order, guesses.map(at => ranges[at].high), cell, other)
  }

  guesses
}

// Passes stricter guesses back along each link of a factor, wherever the order repeats it, and
// returns whether that changed any. The earlier factors have `blocks` cells in all, and the later
// ones `stride`. So with 1 for both, the factor is the whole order.
inline fn pass_back(
  factor: Order,
  blocks: Size,
  stride: Size,
  order: ProofOnly<Order>,
  ranges: [Range],
  edit guesses: List<Size>,
) -> Bool {
  proved require is_repeated_in(order, factor, blocks, stride)
  proved require are_guesses(order, ranges, guesses)
  claim are_guesses(order, ranges, guesses)

  spec is_whole = blocks == 1 and stride == 1 and factor.size == order.size
  claim if is_whole and not result { are_settled(factor.links, ranges, guesses) }

  if factor.links.is_empty() { return false }

  var has_changed = false
  for block in 0..blocks {
    invariant are_guesses(order, ranges, guesses)

    for at, link in reverse factor.links {
      invariant if is_whole and not has_changed { are_settled(factor.links[at..], ranges, guesses) }

      for offset in 0..stride {
        invariant if is_whole and not has_changed {
          are_settled(factor.links[at + 1 - offset..], ranges, guesses)
        }

        better = (block * factor.size + link.better) * stride + offset
        worse = (block * factor.size + link.worse) * stride + offset
        if ranges[guesses[worse]].high < ranges[guesses[better]].high {
          prove has_copy_of(order, link, factor.size, block, stride, offset)
          proof leads_on(order, better, worse, guesses[worse])
          guesses[better] = guesses[worse]
          has_changed = true
        }
      }
    }
  }

  has_changed
}

// The claims are written in terms of these definitions.

// Whether each cell has the one with the lowest `high` among itself and the cells after it.
pub spec fn are_strictest_after(order: Order, ranges: [Range], cells: [Size]) -> Bool {
  ranges.size == order.size and cells.size == order.size and every cell, strictest in cells {
    strictest < order.size and order.leads(cell, strictest) and every other in 0..order.size {
      if order.leads(cell, other) { ranges[strictest].high <= ranges[other].high }
    }
  }
}

// Whether each cell has the one with the highest `low` among itself and the cells before it.
pub spec fn are_strictest_before(order: Order, ranges: [Range], cells: [Size]) -> Bool {
  ranges.size == order.size and cells.size == order.size and every cell, strictest in cells {
    strictest < order.size and order.leads(strictest, cell) and every other in 0..order.size {
      if order.leads(other, cell) { ranges[other].low <= ranges[strictest].low }
    }
  }
}

pub spec fn can_break_ties(factors: [Order], order: Order) -> Bool {
  factors.is_empty() or is_product(factors, order)
}
