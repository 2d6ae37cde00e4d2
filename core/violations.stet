// Lists the pairs of cells whose ranges contradict each other.
import ./limits { Range, Violation, is_clash }
import ./order { Order, follow, leads_on, leads_one_further, link_leads, rises_along }

// Returns each pair once, in order.
//
// `trend` is any consistent grading. In every violation, the better cell is above the trend or the
// worse cell is below it, so only those cells need a search. Searching from every cell would take
// quadratic time for a single typo in the table's last corner.
pub fn find_all(order: Order, ranges: [Range], trend: [Int]) -> List<Violation> {
  proved require ranges.size == order.size and order.is_rising(trend)
  claim every pair in result { is_clash(order, ranges, pair.better, pair.worse) }
  claim every pair: Violation {
    if is_clash(order, ranges, pair.better, pair.worse) { result.has(pair) }
  }

  claim every at in 1..result.size { result[at - 1] < result[at] }

  var found = find_above_trend(order, ranges, trend)
  too_mild = find_above_trend(order.reversed(), limits.mirrored(ranges), trend.map(grade => -grade))
  prove every pair: Violation {
    if is_clash(order, ranges, pair.better, pair.worse) {
      found.has(pair) or too_mild.has(swapped(pair))
    }
  } by {
    rises_along(order, trend, pair.better, pair.worse)
  }

  found.append(too_mild.map(swapped))

  found.sort()
  found.dedup()
  found
}

fn swapped(pair: Violation) -> Violation { Violation { better: pair.worse, worse: pair.better } }

// The violations whose better cell is above the trend.
fn find_above_trend(order: Order, ranges: [Range], trend: [Int]) -> List<Violation> {
  proved require ranges.size == order.size and trend.size == order.size
  claim every pair in result { is_clash(order, ranges, pair.better, pair.worse) }
  claim every pair: Violation {
    if is_clash(order, ranges, pair.better, pair.worse)
        and ranges[pair.better].low > trend[pair.better] {
      result.has(pair)
    }
  }

  successors = order.successors()
  ceiling_cells = limits.ceiling_cells(order, ranges)
  ceilings = ceiling_cells.map(cell => ranges[cell].high)
  prove every link in order.links { ceilings[link.better] <= ceilings[link.worse] } by {
    leads_on(order, link.better, link.worse, ceiling_cells[link.worse])
  }

  var found = List<Violation>()
  for better, range in ranges {
    invariant every pair in found { is_clash(order, ranges, pair.better, pair.worse) }
    invariant every pair: Violation {
      if pair.better < better
          and is_clash(order, ranges, pair.better, pair.worse)
          and ranges[pair.better].low > trend[pair.better] {
        found.has(pair)
      }
    }

    if range.low <= trend[better] { continue }

    region = region_under(proof_only(order), successors, ceilings, better, range.low)
    milder = region.filter(cell => ranges[cell].high < range.low)
    prove every worse in 0..order.size {
      if is_clash(order, ranges, better, worse) { milder.has(worse) }
    }

    found.append(milder.map(worse => Violation { better, worse }))
  }

  found
}

// Finds `start` and the cells after it whose ceilings are below a grade. A cell with a higher
// ceiling has nothing milder after it, so the search doesn't go through it.
fn region_under(
  order: ProofOnly<Order>,
  successors: [List<Size>],
  ceilings: [Int],
  start: Size,
  grade: Int,
) -> Set<Size> {
  proved require order.has_successors(successors)
    and order.is_rising(ceilings)
    and start < order.size
  claim every cell in result { cell < order.size and order.leads(start, cell) }
  claim every cell in 0..order.size {
    if order.leads(start, cell) and ceilings[cell] < grade { result.has(cell) }
  }

  var region = Set.of([start]), pending: List<Size> = [start]
  while pending.pop() is some(cell) {
    invariant region.has(start) and every seen in pending { region.has(seen) }
    invariant every seen in region { seen < order.size and order.leads(start, seen) }
    invariant every link in order.links {
      if region.has(link.better) and not pending.has(link.better) and ceilings[link.worse] < grade {
        region.has(link.worse)
      }
    }

    for done, next in successors[cell] {
      invariant region.has(start)
        and region.has(cell)
        and every seen in pending { region.has(seen) }
      invariant every seen in region { seen < order.size and order.leads(start, seen) }
      invariant every link in order.links {
        if link.better != cell
            and region.has(link.better)
            and not pending.has(link.better)
            and ceilings[link.worse] < grade {
          region.has(link.worse)
        }
      }

      invariant every seen in successors[cell][..done] {
        if ceilings[seen] < grade { region.has(seen) }
      }

      proof leads_one_further(order, start, cell, next)
      if ceilings[next] < grade and region.add(next) { pending.push(next) }
    }
  }

  prove every cell in 0..order.size {
    if order.leads(start, cell) and ceilings[cell] < grade { region.has(cell) }
  } by {
    follow(
      order,
      start,
      cell,
      at => 0 <= at < ceilings.size and (ceilings[at] >= grade or region.has(at)),
    )
  }

  region
}
