// Finds violations by searching along the links from each cell that's out of line. That's quick if
// the table is nearly right, however many of its cells are graded.
import ./estimates
import ./limits { Range, Violation, is_clash, mirrored }
import ./order { Order, follow, leads_one_further, link_leads, rises_along }
import ./product { is_product }
import ./sweep

// Each round of searches divides by this how far a cell has to reach to take part. A round costs
// several passes over the table, so there mustn't be many. But cells in the same round still draw
// each other's searches, so their reaches mustn't be far apart. 8 is a compromise, which gives a
// million cells seven rounds. Only speed depends on it.
const reach_divisor = 8

// Returns every pair that clashes, in no particular order and maybe more than once.
//
// `trend` is any consistent grading. In every violation, the better cell is above the trend or the
// worse cell is below it, so only those cells need a search. Searching from every cell would take
// quadratic time for a single typo in the table's last corner.
//
// That typo would still draw the search from each small slip across the whole table. So the cells
// that reach farthest go first, and are then set aside.
pub fn find_all(factors: [Order], order: Order, ranges: [Range], trend: [Int]) -> List<Violation> {
  proved require is_product(factors, order) and ranges.size == order.size and order.is_rising(trend)
  claim every pair in result { is_clash(order, ranges, pair.better, pair.worse) }
  claim every pair: Violation {
    if is_clash(order, ranges, pair.better, pair.worse) { result.has(pair) }
  }

  // A cell that's too mild is too severe when the order and the grades are both upside down.
  too_severe = Search.new(factors, order, ranges, trend)
  too_mild = Search.new(
    product.reversed(factors),
    order.reversed(),
    mirrored(ranges),
    trend.map(grade => -grade),
  )

  var found = List<Violation>(), left = copy ranges, least_reach = order.size
  loop {
    invariant is_widening(ranges, left)
    invariant every pair in found { is_clash(order, ranges, pair.better, pair.worse) }
    invariant every pair: Violation {
      if is_clash(order, ranges, pair.better, pair.worse) {
        found.has(pair) or is_clash(order, left, pair.better, pair.worse)
      }
    }

    least_reach /= reach_divisor
    found.append(too_severe.set_aside(edit left, least_reach))

    spec between = left
    var upside_down = mirrored(left)
    backward = too_mild.set_aside(edit upside_down, least_reach)
    left = mirrored(upside_down)
    prove every pair: Violation {
      if is_clash(order, between, pair.better, pair.worse) {
        backward.has(swapped(pair)) or is_clash(order, left, pair.better, pair.worse)
      }
    }

    found.append(backward.map(swapped))
    if least_reach == 0 { break }
  }

  // Every range now includes the trend, so no clash is left.
  prove every pair: Violation { not is_clash(order, left, pair.better, pair.worse) } by {
    if is_clash(order, left, pair.better, pair.worse) {
      rises_along(order, trend, pair.better, pair.worse)
    }
  }

  found
}

fn swapped(pair: Violation) -> Violation { Violation { better: pair.worse, worse: pair.better } }

// Finds the violations whose better cell is above the trend.
type Search {
  factors: List<Order>,
  order: Order,
  trend: List<Int>,
  successors: List<List<Size>>,

  // How many links a search may look at before it leaves its cell to a sweep, which would be
  // quicker.
  budget: Int,

  // How many cells the search from each would visit if no other cell were below the trend, or the
  // number of all cells if it would give up. Only speed depends on these.
  reaches: List<Size>,
}
  claim is_product(@factors, @order)
  claim @order.is_rising(@trend) and @order.has_successors(@successors)

fn Search.new(
  take factors: List<Order>,
  take order: Order,
  ranges: [Range],
  take trend: List<Int>,
) -> Search {
  proved require is_product(factors, order) and ranges.size == order.size and order.is_rising(trend)
  claim identical(result.order, old order) and result.trend == old trend

  successors = order.successors()
  budget = estimates.search_budget(factors, ranges)

  // A cell's reach shouldn't count the way to another cell that's below the trend.
  lowest_highs = limits.lowest_highs(order, ranges)
  highs_or_trend = List.filled_by(order.size, cell => max(lowest_highs[cell], trend[cell]))
  var reaches = List.filled(order.size, Size(0))
  for cell, range in ranges {
    if range.low > trend[cell] {
      region = region_under(proof_only(order), successors, highs_or_trend, cell, range.low, budget)
      reaches[cell] = region?.size else order.size
    }
  }

  Search { factors, order, trend, successors, budget, reaches }
}

// Searches from each cell that's above the trend and reaches at least that far. It then widens
// their ranges to the trend, so that they draw no later search.
fn Search.set_aside(self, edit ranges: List<Range>, least_reach: Size) -> List<Violation> {
  proved require ranges.size == @order.size
  claim is_widening(old ranges, ranges)
  claim every pair in result { is_clash(@order, old ranges, pair.better, pair.worse) }
  claim every pair: Violation {
    if is_clash(@order, old ranges, pair.better, pair.worse) {
      result.has(pair) or is_clash(@order, ranges, pair.better, pair.worse)
    }
  }

  claim if least_reach == 0 {
    every cell, range in ranges { range.low <= @trend[cell] }
  }

  is_due = List.filled_by(ranges.size, cell => {
    ranges[cell].low > @trend[cell] and @reaches[cell] >= least_reach
  })

  if not is_due.has(true) { return [] }

  found = @find_from(ranges, is_due)
  ranges = List.filled_by(ranges.size, cell => {
    if is_due[cell] { Range { ..ranges[cell], low: @trend[cell] } } else { ranges[cell] }
  })

  found
}

// The violations whose better cell is due.
fn Search.find_from(self, ranges: [Range], is_due: [Bool]) -> List<Violation> {
  proved require ranges.size == @order.size and is_due.size == @order.size
  claim every pair in result { is_clash(@order, ranges, pair.better, pair.worse) }
  claim every pair: Violation {
    if is_clash(@order, ranges, pair.better, pair.worse) and is_due[pair.better] {
      result.has(pair)
    }
  }

  lowest_highs = limits.lowest_highs(@order, ranges)
  var found = List<Violation>(), far_reaching = List<Size>()
  for better, range in ranges {
    // Each pair that's been found is a clash, and each clash so far is found or left to the sweep.
    invariant every pair in found { is_clash(@order, ranges, pair.better, pair.worse) }
    invariant every pair: Violation {
      if pair.better < better
          and is_clash(@order, ranges, pair.better, pair.worse)
          and is_due[pair.better] {
        found.has(pair) or far_reaching.has(pair.better)
      }
    }

    if not is_due[better] { continue }

    region = region_under(
      proof_only(@order),
      @successors,
      lowest_highs,
      better,
      range.low,
      @budget,
    ) else {
      far_reaching.push(better)
      continue
    }

    milder = region.filter(cell => ranges[cell].high < range.low)
    prove every worse in 0..@order.size {
      if is_clash(@order, ranges, better, worse) { milder.has(worse) }
    }

    found.append(milder.map(worse => Violation { better, worse }))
  }

  found.append(sweep.find_from(@factors, proof_only(@order), ranges, far_reaching))
  found
}

// Finds `start` and the cells after it whose `lowest_highs` are below a grade. Any other cell has
// nothing milder after it, so the search doesn't go through it. It returns none if it would have to
// look at more links than its budget.
fn region_under(
  order: ProofOnly<Order>,
  successors: [List<Size>],
  lowest_highs: [Int],
  start: Size,
  grade: Int,
  budget: Int,
) -> Set<Size>? {
  proved require order.has_successors(successors)
    and order.is_rising(lowest_highs)
    and start < order.size
  claim if result is some(found) {
    (every cell in found { cell < order.size and order.leads(start, cell) })
      and every cell in 0..order.size {
        if order.leads(start, cell) and lowest_highs[cell] < grade { found.has(cell) }
      }
  }

  var region = Set.of([start]), pending: List<Size> = [start], spent = 0
  while pending.pop() is some(cell) {
    invariant region.has(start) and every seen in pending { region.has(seen) }
    invariant every seen in region { seen < order.size and order.leads(start, seen) }
    invariant every link in order.links {
      if region.has(link.better)
          and not pending.has(link.better)
          and lowest_highs[link.worse] < grade {
        region.has(link.worse)
      }
    }

    spent += successors[cell].size
    if spent > budget { return none }

    for done, next in successors[cell] {
      invariant region.has(start)
        and region.has(cell)
        and every seen in pending { region.has(seen) }
      invariant every seen in region { seen < order.size and order.leads(start, seen) }
      invariant every link in order.links {
        if link.better != cell
            and region.has(link.better)
            and not pending.has(link.better)
            and lowest_highs[link.worse] < grade {
          region.has(link.worse)
        }
      }

      invariant every seen in successors[cell][..done] {
        if lowest_highs[seen] < grade { region.has(seen) }
      }

      proof leads_one_further(order, start, cell, next)
      if lowest_highs[next] < grade and region.add(next) { pending.push(next) }
    }
  }

  prove every cell in 0..order.size {
    if order.leads(start, cell) and lowest_highs[cell] < grade { region.has(cell) }
  } by {
    follow(
      order,
      start,
      cell,
      at => 0 <= at < lowest_highs.size and (lowest_highs[at] >= grade or region.has(at)),
    )
  }

  region
}

// Whether each range includes the one that it was before.
spec fn is_widening(before: [Range], after: [Range]) -> Bool {
  after.size == before.size and every cell, range in after {
    range.low <= before[cell].low and before[cell].high <= range.high
  }
}
