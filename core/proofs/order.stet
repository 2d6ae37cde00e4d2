// Lemmas about paths of links. Everything else about `leads` follows from the first three.
part of order

pub proof fn leads_to_itself(order: Order, at: Int) {
  about order.leads(at, at)
  claim order.leads(at, at)
}

pub proof fn leads_one_further(order: Order, from: Int, via: Int, to: Int) {
  require order.leads(from, via), order.has_link(via, to)
  claim order.leads(from, to)

  prove every steps: Steps {
    if order.leads_within(from, via, steps.count) { order.leads(from, to) }
  } by {
    path_leads(order, from, to, Steps { count: max(steps.count, 0) + 1 })
  }
}

// Whatever each link passes on is passed on by a path.
pub proof fn follow(order: Order, from: Int, to: Int, holds: fn(Int) -> Bool) {
  require order.leads(from, to), holds(from)
  require every link in order.links {
    if holds(link.better) { holds(link.worse) }
  }

  claim holds(to)

  prove every steps: Steps {
    if order.leads_within(from, to, steps.count) { holds(to) }
  } by {
    follow_steps(order, from, to, steps.count, holds)
  }
}

proof fn path_leads(order: Order, from: Int, to: Int, steps: Steps) {
  require order.leads_within(from, to, steps.count)
  claim order.leads(from, to)
}

proof fn follow_steps(order: Order, from: Int, to: Int, steps: Int, holds: fn(Int) -> Bool) {
  require order.leads_within(from, to, steps), holds(from)
  require every link in order.links {
    if holds(link.better) { holds(link.worse) }
  }

  decreases max(steps, 0)
  claim holds(to)

  if from != to {
    prove every link in order.links {
      if link.worse == to and order.leads_within(from, link.better, steps - 1) { holds(to) }
    } by {
      follow_steps(order, from, link.better, steps - 1, holds)
    }
  }
}

pub proof fn link_leads(order: Order, from: Int, to: Int) {
  require order.has_link(from, to)
  claim order.leads(from, to)

  leads_one_further(order, from, from, to)
}

pub proof fn leads_on(order: Order, from: Int, via: Int, to: Int) {
  require order.leads(from, via), order.leads(via, to)
  claim order.leads(from, to)

  prove every link in order.links {
    if order.leads(from, link.better) { order.leads(from, link.worse) }
  } by {
    leads_one_further(order, from, link.better, link.worse)
  }

  follow(order, via, to, at => order.leads(from, at))
}

pub proof fn rises_along(order: Order, values: [Int], from: Int, to: Int) {
  require order.is_rising(values), 0 <= from < order.size, order.leads(from, to)
  claim 0 <= to < order.size and values[from] <= values[to]

  start = values[from]
  follow(order, from, to, at => 0 <= at < values.size and start <= values[at])
}

proof fn chain_leads(chain: Order, a: Int, b: Int) {
  require 0 <= a < chain.size, 0 <= b < chain.size, chain.links.size == chain.size - 1
  require every at, link in chain.links { link.better == at and link.worse == at + 1 }
  decreases b
  claim chain.leads(a, b) == (a <= b)

  if chain.leads(a, b) { follow(chain, a, b, at => a <= at) }
  if a < b {
    chain_leads(chain, a, b - 1)
    prove chain.links[b - 1].worse == b
    leads_one_further(chain, a, b - 1, b)
  }
}

proof fn reversal_leads(order: Order, reversal: Order, a: Int, b: Int) {
  require order.leads(a, b),
    every link in order.links { reversal.has_link(link.worse, link.better) }
  claim reversal.leads(b, a)

  prove every link in order.links {
    if reversal.leads(link.better, a) { reversal.leads(link.worse, a) }
  } by {
    leads_on(reversal, link.worse, link.better, a)
  }

  follow(order, a, b, at => reversal.leads(at, a))
}

proof fn implied_links_lead(order: Order, other: Order, a: Int, b: Int) {
  require order.leads(a, b), every link in order.links { other.leads(link.better, link.worse) }
  claim other.leads(a, b)

  prove every link in order.links {
    if other.leads(a, link.better) { other.leads(a, link.worse) }
  } by {
    leads_on(other, a, link.better, link.worse)
  }

  follow(order, a, b, at => other.leads(a, at))
}

proof fn implying_links_lead_alike(order: Order, other: Order) {
  require order.size == other.size
  require every link in order.links { other.leads(link.better, link.worse) }
  require every link in other.links { order.leads(link.better, link.worse) }
  claim order.is_same_as(other)

  prove every a in 0..order.size {
    every b in 0..order.size { order.leads(a, b) == other.leads(a, b) }
  } by {
    // A path in either order is a path in the other.
    if order.leads(a, b) { implied_links_lead(order, other, a, b) }
    if other.leads(a, b) { implied_links_lead(other, order, a, b) }
  }
}

// These two are the kinds of link that a product has.
spec fn is_column_step(rows: Order, width: Int, a: Int, b: Int) -> Bool {
  width > 0
    and a < rows.size * width
    and b < rows.size * width
    and rows.has_link(a / width, b / width)
    and a % width == b % width
}

spec fn is_row_step(height: Int, columns: Order, a: Int, b: Int) -> Bool {
  width = columns.size
  width > 0
    and a < height * width
    and b < height * width
    and a / width == b / width
    and columns.has_link(a % width, b % width)
}

// Whether a link between rows is repeated in the first `count` columns.
spec fn is_in_columns(links: [Link], link: Link, width: Int, count: Int) -> Bool {
  every column in 0..count {
    is_linked(links, link.better * width + column, link.worse * width + column)
  }
}

// Whether some links between columns are repeated in this row.
spec fn is_in_row(links: [Link], across: [Link], width: Int, row: Int) -> Bool {
  every link in across {
    is_linked(links, row * width + link.better, row * width + link.worse)
  }
}

proof fn product_leads(rows: Order, columns: Order, product: Order, a: Int, b: Int) {
  require 0 <= a < rows.size * columns.size, 0 <= b < rows.size * columns.size
  require every link in product.links {
    is_column_step(rows, columns.size, link.better, link.worse)
      or is_row_step(rows.size, columns, link.better, link.worse)
  }

  require every link in rows.links {
    is_in_columns(product.links, link, columns.size, columns.size)
  }

  require every row in 0..rows.size { is_in_row(product.links, columns.links, columns.size, row) }
  claim product.leads(a, b) == both_lead(rows, columns, a, b)

  width = columns.size
  if product.leads(a, b) {
    prove every link in product.links {
      if both_lead(rows, columns, a, link.better) { both_lead(rows, columns, a, link.worse) }
    } by {
      (from, to) = (link.better, link.worse)
      if rows.has_link(from / width, to / width) {
        leads_one_further(rows, a / width, from / width, to / width)
      }
    }

    follow(product, a, b, at => both_lead(rows, columns, a, at))
  }

  // The path goes down a's column to b's row, and then along that row.
  if both_lead(rows, columns, a, b) {
    (row, column) = (b / width, a % width)
    prove 0 <= row < rows.size
    prove is_in_row(product.links, columns.links, width, row)
    prove every link in rows.links {
      if product.leads(a, link.better * width + column) {
        product.leads(a, link.worse * width + column)
      }
    } by {
      leads_one_further(product, a, link.better * width + column, link.worse * width + column)
    }

    follow(rows, a / width, row, at => product.leads(a, at * width + column))

    prove every link in columns.links {
      if product.leads(a, row * width + link.better) { product.leads(a, row * width + link.worse) }
    } by {
      leads_one_further(product, a, row * width + link.better, row * width + link.worse)
    }

    follow(columns, column, b % width, at => product.leads(a, row * width + at))
  }
}
