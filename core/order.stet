// A partial order on the numbers `0..size`, which stand for an axis's levels or a table's cells.

// Says that `better` comes before `worse`.
pub data Link { better: Size, worse: Size }

// One number comes before another if a path of links leads from it to the other.
//
// The constructors list the links so that one pass over them carries a value as far as it can go.
// Only speed depends on that.
pub type Order { pub readonly size: Size, pub readonly links: List<Link> }

// Each number comes before the next.
pub fn Order.chain(size: Size) -> Order {
  var links = List<Link>()
  for worse in 1..size { links.push(Link { better: worse - 1, worse }) }
  Order { size, links }
}

// For speed, list the links into each number before the links out of it.
pub fn Order.of_links(size: Size, take links: List<Link>) -> Order {
  require links.all(link => link.better < size and link.worse < size)

  Order { size, links }
}

// The order on pairs, in which both halves have to agree. A row from this order and a column from
// the other have the number `row * columns.size + column`.
pub fn Order.times(self, columns: Order) -> Order {
  width = columns.size
  var links = List<Link>()
  for link in @links {
    for column in 0..width {
      links.push(Link { better: link.better * width + column, worse: link.worse * width + column })
    }
  }

  for row in 0..@size {
    for link in columns.links {
      links.push(Link { better: row * width + link.better, worse: row * width + link.worse })
    }
  }

  Order { size: @size * width, links }
}

// The same order, upside down.
pub fn Order.reversed(self) -> Order {
  links = @links.reversed().map(link => Link { better: link.worse, worse: link.better })
  Order { size: @size, links }
}

// For each number, those that a single link leads to.
pub fn Order.successors(self) -> List<List<Size>> {
  var successors = List.filled(@size, List<Size>())
  for link in @links { successors[link.better].push(link.worse) }
  successors
}
