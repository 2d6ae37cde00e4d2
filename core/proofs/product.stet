// Lemmas that go through a product a factor at a time.
part of product

proof fn reversals_lead(factors: [Order], reversals: [Order]) {
  require reversals.size == factors.size
  require every at, factor in factors {
    reversals[at].size == factor.size and every a in 0..factor.size {
      every b in 0..factor.size { reversals[at].leads(a, b) == factor.leads(b, a) }
    }
  }

  decreases factors.size
  claim size_of_all(reversals) == size_of_all(factors)
  claim every a in 0..size_of_all(factors) {
    every b in 0..size_of_all(factors) { all_lead(reversals, a, b) == all_lead(factors, b, a) }
  }

  if factors.size > 0 {
    reversals_lead(factors[..factors.size - 1], reversals[..factors.size - 1])
  }
}
