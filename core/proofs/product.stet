// Lemmas that go through a product a factor at a time.
part of product

proof fn reversals_lead(factors: [Order], reversals: [Order]) {
  require reversals.size == factors.size
  require every at, factor in factors {
    reversals[at].size == factor.size and every a in 0..factor.size {
      every b in 0..factor.size { reversals[at].leads(a, b) == factor.leads(b, a) }
    }
  }

  decreases factors.size
  claim size_of_all(reversals) == size_of_all(factors)
  claim every a in 0..size_of_all(factors) {
    every b in 0..size_of_all(factors) { all_lead(reversals, a, b) == all_lead(factors, b, a) }
  }

  if factors.size > 0 {
    reversals_lead(factors[..factors.size - 1], reversals[..factors.size - 1])
  }
}

proof fn all_lead_to_itself(factors: [Order], at: Int) {
  require every factor in factors { factor.size > 0 }
  decreases factors.size
  claim all_lead(factors, at, at)

  if factors.last() is some(last) {
    all_lead_to_itself(factors[..factors.size - 1], at / last.size)
  }
}

// A path in one factor is a path in the product, whatever the numbers in the other factors are.
// `block` stands for those in the earlier factors, and `offset` for those in the later ones.
pub proof fn step_leads(factors: [Order], at: Int, block: Int, from: Int, to: Int, offset: Int) {
  require 0 <= at < factors.size, every factor in factors { factor.size > 0 }

  spec (size, stride) = (factors[at].size, size_of_all(factors[at + 1..]))

  require 0 <= from < size, 0 <= to < size, factors[at].leads(from, to)
  require block >= 0, 0 <= offset < stride
  decreases factors.size

  claim all_lead(
    factors,
    (block * size + from) * stride + offset,
    (block * size + to) * stride + offset,
  )

  (rest, width) = (factors[..factors.size - 1], factors[factors.size - 1].size)
  if at == rest.size {
    all_lead_to_itself(rest, block)
  } else {
    inner = size_of_all(rest[at + 1..])
    step_leads(rest, at, block, from, to, offset / width)

    // Both ends have the same number in the last factor.
    last_digit(block * size + from, inner, width, offset)
    last_digit(block * size + to, inner, width, offset)
  }
}

proof fn last_digit(line: Int, inner: Int, width: Int, offset: Int) {
  require line >= 0, inner >= 0, width > 0, offset >= 0
  claim (line * (inner * width) + offset) / width == line * inner + offset / width
  claim (line * (inner * width) + offset) % width == offset % width
}
