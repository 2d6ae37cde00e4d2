// A partial order on the numbers `0..size`, which stand for an axis's levels or a table's cells.

part proofs/order
part reduction

// Shorter jumps would double the number of shortcuts, and save little time.
const shortest_shortcut = 7

// Says that `better` comes before `worse`.
pub data Link { better: Size, worse: Size }

Link is Ordered

pub fn Link.flipped(self) -> Link { Link { better: @worse, worse: @better } }

// One number comes before another if a path of links leads from it to the other.
//
// The constructors list the links so that one pass over them carries a value as far as it can go.
// Only speed depends on that.
pub type Order { pub readonly size: Size, pub readonly links: List<Link> }
  claim every link in @links { link.better < @size and link.worse < @size }

// Each number comes before the next.
pub fn Order.chain(size: Size) -> Order {
  claim result.size == size
  claim every a in 0..size {
    every b in 0..size { result.leads(a, b) == (a <= b) }
  }

  var links = List<Link>()
  for worse in 1..size { links.push(Link { better: worse - 1, worse }) }

  order = Order { size, links }
  prove every a in 0..size {
    every b in 0..size { order.leads(a, b) == (a <= b) }
  } by {
    chain_leads(order, a, b)
  }

  order
}

// For speed, list the links into each number before the links out of it.
pub fn Order.of_links(size: Size, take links: List<Link>) -> Order {
  require links.all(link => link.better < size and link.worse < size)
  claim result.size == size and result.links == old links

  Order { size, links }
}

// The same order, with more links that its paths imply, so that a long path can be crossed in a
// logarithmic number of steps. The flow solver moves things one link at a time, and would otherwise
// take quadratic time on a long axis.
//
// Each number gets at most one, which jumps 2^k - 1 links along the longest path to it. Two jumps
// of equal length and the link after them make the next longer one, as in a skew-binary list.
pub fn Order.with_shortcuts(self) -> Order {
  claim result.size == @size
  claim every a in 0..@size {
    every b in 0..@size { result.leads(a, b) == @leads(a, b) }
  }

  var depths = List.filled(@size, 0), origins = List.filled_by(@size, at => Size(at))
  for link in @links {
    invariant every at, origin in origins { origin < @size and @leads(origin, at) }

    if depths[link.better] < depths[link.worse] { continue }

    near = origins[link.better]
    far = origins[near]
    are_equal = depths[link.better] - depths[near] == depths[near] - depths[far]
    proof leads_on(self, far, near, link.better)
    proof leads_one_further(self, far, link.better, link.worse)
    origins[link.worse] = if are_equal { far } else { link.better }
    depths[link.worse] = depths[link.better] + 1
  }

  jumps = List.filled_by(@size, worse => Link { better: origins[worse], worse })
  shortcuts = jumps.filter(jump => depths[jump.worse] - depths[jump.better] >= shortest_shortcut)
  widened = Order { size: @size, links: @links + shortcuts }

  // Each link of one order is a path in the other.
  prove every link in @links { widened.leads(link.better, link.worse) }
  prove every link in @links { @leads(link.better, link.worse) }
  prove every a in 0..@size {
    every b in 0..@size { widened.leads(a, b) == @leads(a, b) }
  } by {
    if widened.leads(a, b) { implied_links_lead(widened, self, a, b) }
  }

  widened
}

// The order on pairs, in which both halves have to agree. A row from this order and a column from
// the other have the number `row * columns.size + column`.
pub fn Order.times(self, columns: Order) -> Order {
  claim result.size == @size * columns.size
  claim every a in 0..result.size {
    every b in 0..result.size { result.leads(a, b) == both_lead(self, columns, a, b) }
  }

  width = columns.size
  links = links_in_columns(self, width) + links_in_rows(@size, columns)
  product = Order { size: @size * width, links }
  prove every a in 0..product.size {
    every b in 0..product.size { product.leads(a, b) == both_lead(self, columns, a, b) }
  } by {
    product_leads(self, columns, product, a, b)
  }

  product
}

// Repeats the links between rows in each column.
fn links_in_columns(rows: Order, width: Size) -> List<Link> {
  claim every link in result { is_column_step(rows, width, link.better, link.worse) }
  claim every link in rows.links { is_in_columns(result, link, width, width) }

  var links = List<Link>()
  for link in rows.links {
    invariant every made in links { is_column_step(rows, width, made.better, made.worse) }

    for column in 0..width {
      links.push(Link { better: link.better * width + column, worse: link.worse * width + column })
    }
  }

  links
}

// Repeats the links between columns in each row.
fn links_in_rows(height: Size, columns: Order) -> List<Link> {
  claim every link in result { is_row_step(height, columns, link.better, link.worse) }
  claim every row in 0..height { is_in_row(result, columns.links, columns.size, row) }

  width = columns.size
  var links = List<Link>()
  for row in 0..height {
    for link in columns.links {
      links.push(Link { better: row * width + link.better, worse: row * width + link.worse })
    }
  }

  links
}

// The same order, upside down.
pub fn Order.reversed(self) -> Order {
  claim result.size == @size
  claim every a in 0..@size {
    every b in 0..@size { result.leads(a, b) == @leads(b, a) }
  }

  links = @links.reversed().map(link => link.flipped())
  reversal = Order { size: @size, links }
  prove every a in 0..@size {
    every b in 0..@size { reversal.leads(a, b) == @leads(b, a) }
  } by {
    if @leads(b, a) { reversal_leads(self, reversal, b, a) }
  }

  reversal
}

// For each number, those that a single link leads to.
pub fn Order.successors(self) -> List<List<Size>> {
  claim @has_successors(result)

  var successors = List.filled(@size, List<Size>())
  for link in @links { successors[link.better].push(link.worse) }
  successors
}

// The claims are written in terms of these definitions.

pub spec data Steps { count: Int }

// Whether `from` is `to` or comes before it.
pub spec fn Order.leads(self, from: Int, to: Int) -> Bool {
  opaque
  any steps: Steps { @leads_within(from, to, steps.count) }
}

pub spec fn Order.leads_within(self, from: Int, to: Int, steps: Int) -> Bool {
  decreases max(steps, 0)

  from == to
    or (steps > 0 and any link in @links {
      link.worse == to and @leads_within(from, link.better, steps - 1)
    })
}

// Whether two orders compare the same numbers in the same way, by whatever links.
pub spec fn Order.is_same_as(self, other: Order) -> Bool {
  @size == other.size and every a in 0..@size {
    every b in 0..@size { @leads(a, b) == other.leads(a, b) }
  }
}

pub spec fn Order.has_link(self, from: Int, to: Int) -> Bool { is_linked(@links, from, to) }

pub spec fn is_linked(links: [Link], from: Int, to: Int) -> Bool {
  any link in links { link.better == from and link.worse == to }
}

pub spec fn Order.has_successors(self, successors: [List<Size>]) -> Bool {
  successors.size == @size
    and (every link in @links { successors[link.better].has(link.worse) })
    and every from in 0..@size {
      every to in successors[from] { @has_link(from, to) }
    }
}

// Whether each number has a value, and no link leads to a lower one.
pub spec fn Order.is_rising(self, values: [Int]) -> Bool {
  values.size == @size and every link in @links { values[link.better] <= values[link.worse] }
}

// Whether one pair comes before another, or is the same, in both of its halves.
pub spec fn both_lead(rows: Order, columns: Order, a: Int, b: Int) -> Bool {
  columns.size > 0
    and rows.leads(a / columns.size, b / columns.size)
    and columns.leads(a % columns.size, b % columns.size)
}
