// What stays true while the strictest cells are being found, and why each link of a factor may be
// followed.
part of limits

// Whether each cell has itself or one after it, whose `high` is no higher than its own.
spec fn are_guesses(order: Order, ranges: [Range], guesses: [Size]) -> Bool {
  ranges.size == order.size and guesses.size == order.size and every cell, guess in guesses {
    guess < order.size and order.leads(cell, guess) and ranges[guess].high <= ranges[cell].high
  }
}

// Whether none of the links leads to a stricter guess.
spec fn are_settled(links: [Link], ranges: [Range], guesses: [Size]) -> Bool {
  every link in links {
    (link.better < guesses.size and guesses[link.better] < ranges.size)
      and (link.worse < guesses.size and guesses[link.worse] < ranges.size)
      and ranges[guesses[link.better]].high <= ranges[guesses[link.worse]].high
  }
}

// Whether an order has a path for a link of a factor, in one block and at one offset.
spec fn has_copy_of(
  order: Order,
  link: Link,
  size: Int,
  block: Int,
  stride: Int,
  offset: Int,
) -> Bool {
  better = (block * size + link.better) * stride + offset
  worse = (block * size + link.worse) * stride + offset
  better >= order.size or worse >= order.size or order.leads(better, worse)
}

spec fn is_repeated_in(order: Order, factor: Order, blocks: Int, stride: Int) -> Bool {
  every link in factor.links {
    every block in 0..blocks {
      every offset in 0..stride { has_copy_of(order, link, factor.size, block, stride, offset) }
    }
  }
}

proof fn factor_is_repeated(order: Order, factors: [Order], at: Int) {
  require is_product(factors, order), 0 <= at < factors.size

  spec (blocks, stride) = (size_of_all(factors[..at]), size_of_all(factors[at + 1..]))
  claim is_repeated_in(order, factors[at], blocks, stride)

  prove every link in factors[at].links {
    every block in 0..blocks {
      every offset in 0..stride {
        has_copy_of(order, link, factors[at].size, block, stride, offset)
      }
    }
  } by {
    link_leads(factors[at], link.better, link.worse)
    step_leads(factors, at, block, link.better, link.worse, offset)
  }
}
