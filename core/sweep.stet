// Finds the violations of 64 cells at once, by carrying a bit for each along every axis. That looks
// at no blank cell, so it's quicker than a search from each if they'd have to cross many.
import ./limits { Range, Violation, is_clash }
import ./order { Order, follow, leads_one_further }
import ./product { all_lead, is_product }

pub const batch_size = 64

// A cell that may be the worse one of a violation.
pub data Target { cell: Size, high: Int }

// The violations whose better cell is one of `starts`.
pub fn find_from(
  factors: [Order],
  order: ProofOnly<Order>,
  ranges: [Range],
  starts: [Size],
) -> List<Violation> {
  proved require is_product(factors, order) and ranges.size == order.size
  proved require every start in starts { start < order.size }
  claim every pair in result { is_clash(order, ranges, pair.better, pair.worse) }
  claim every pair: Violation {
    if is_clash(order, ranges, pair.better, pair.worse) and starts.has(pair.better) {
      result.has(pair)
    }
  }

  if starts.is_empty() { return [] }

  // If a batch's grades are close, few cells are milder than some of them and not all.
  by_grade = starts.sorted_by(start => ranges[start].low)
  targets = targets_in(ranges)
  var found = List<Violation>(), done = 0
  while done < by_grade.size {
    invariant every pair: Violation {
      if is_clash(order, ranges, pair.better, pair.worse) and by_grade[..done].has(pair.better) {
        found.has(pair)
      }
    }

    end = min(done + batch_size, by_grade.size)
    found.append(find_from_batch(factors, order, ranges, by_grade[done..end], targets))
    done = end
  }

  found
}

// The cells that are milder than some other.
pub fn targets_in(ranges: [Range]) -> List<Target> {
  claim are_targets(ranges, result)

  highest = ranges.map(range => range.low).max() else return []
  var targets = List<Target>()
  for cell, range in ranges {
    if range.high < highest { targets.push(Target { cell, high: range.high }) }
  }

  targets
}

fn find_from_batch(
  factors: [Order],
  order: ProofOnly<Order>,
  ranges: [Range],
  starts: [Size],
  targets: [Target],
) -> List<Violation> {
  proved require is_product(factors, order) and ranges.size == order.size
  proved require starts.size <= batch_size and every start in starts { start < order.size }
  proved require are_targets(ranges, targets)
  claim every pair in result { is_clash(order, ranges, pair.better, pair.worse) }
  claim every pair: Violation {
    if is_clash(order, ranges, pair.better, pair.worse) and starts.has(pair.better) {
      result.has(pair)
    }
  }

  lows = starts.map(start => ranges[start].low)
  highest = lows.max() else return []
  milder = targets.filter(target => target.high < highest)
  masks = masks_at(factors, starts, milder.map(target => target.cell))

  var found = List<Violation>()
  for at, target in milder {
    invariant every done in milder[..at] {
      every better in starts {
        if is_clash(order, ranges, better, done.cell) {
          found.has(Violation { better, worse: done.cell })
        }
      }
    }

    add_pairs(starts, lows, target, masks[at], edit found)
  }

  found
}

// Pairs a target with each start that has its bit set and is more severe.
fn add_pairs(starts: [Size], lows: [Int], target: Target, mask: u64, edit found: List<Violation>) {
  proved require starts.size <= batch_size and lows.size == starts.size
  claim every pair in old found { found.has(pair) }
  claim every bit, better in starts {
    if has_bit(mask, bit) and lows[bit] > target.high {
      found.has(Violation { better, worse: target.cell })
    }
  }

  claim every pair in found {
    (old found).has(pair)
      or (pair.worse == target.cell and any bit, better in starts {
        better == pair.better and has_bit(mask, bit) and lows[bit] > target.high
      })
  }

  if mask == 0 { return }

  for bit, better in starts {
    if (mask >> bit) & 1 == 1 and lows[bit] > target.high {
      found.push(Violation { better, worse: target.cell })
    }
  }
}

// Gives each end a bit for each start, which is set if that start leads to it in every factor.
fn masks_at(factors: [Order], take starts: List<Size>, take ends: List<Size>) -> List<u64> {
  proved require starts.size <= batch_size and every factor in factors { factor.size > 0 }
  claim result.size == (old ends).size
  claim every at, end in old ends {
    every bit, start in old starts { has_bit(result[at], bit) == all_lead(factors, start, end) }
  }

  var masks = List.filled(ends.size, u64.max_value())
  for left, factor in reverse factors {
    // The masks cover the factors that are done, and `starts` and `ends` are numbered by the rest.
    invariant starts.size == (old starts).size
      and ends.size == (old ends).size
      and masks.size == ends.size
    invariant every at, end in old ends {
      every bit, start in old starts {
        all_lead(factors, start, end)
          == (has_bit(masks[at], bit) and all_lead(factors[..left], starts[bit], ends[at]))
      }
    }

    along = masks_along(factor, starts.map(start => Size(start % factor.size)))
    masks = List.filled_by(ends.size, at => both(masks[at], along[ends[at] % factor.size]))
    starts = starts.map(start => Size(start / factor.size))
    ends = ends.map(end => Size(end / factor.size))
  }

  masks
}

// Gives each number of one order a bit for each start, which is set if that start leads to it.
fn masks_along(order: Order, starts: [Size]) -> List<u64> {
  proved require starts.size <= batch_size and every start in starts { start < order.size }
  claim result.size == order.size
  claim every at, mask in result {
    every bit, start in starts { has_bit(mask, bit) == order.leads(start, at) }
  }

  var masks = List.filled(order.size, u64(0))
  for bit, start in starts {
    invariant are_partial_masks(order, starts, masks, bit)

    masks[start] = either(masks[start], only(bit))
  }

  // Given how an Order lists its links, one pass is enough.
  while not order.links.all(link => is_within(masks[link.better], masks[link.worse])) {
    invariant are_partial_masks(order, starts, masks, starts.size)

    for link in order.links {
      prove every start in starts {
        if order.leads(start, link.better) { order.leads(start, link.worse) }
      } by {
        leads_one_further(order, start, link.better, link.worse)
      }

      masks[link.worse] = either(masks[link.worse], masks[link.better])
    }
  }

  prove every at, mask in masks {
    every bit, start in starts {
      if order.leads(start, at) { has_bit(mask, bit) }
    }
  } by {
    follow(order, start, at, to => 0 <= to < masks.size and has_bit(masks[to], bit))
  }

  masks
}

fn only(bit: Int) -> u64 {
  proved require 0 <= bit < 64
  claim every other in 0..64 { has_bit(result, other) == (other == bit) }

  u64(1) <<% bit
}

fn either(a: u64, b: u64) -> u64 {
  claim every bit in 0..64 { has_bit(result, bit) == (has_bit(a, bit) or has_bit(b, bit)) }

  a | b
}

fn both(a: u64, b: u64) -> u64 {
  claim every bit in 0..64 {
    has_bit(result, bit) == (has_bit(a, bit) and has_bit(b, bit))
  }

  a & b
}

fn is_within(a: u64, b: u64) -> Bool {
  claim if result {
    every bit in 0..64 { has_bit(b, bit) or not has_bit(a, bit) }
  }

  a & ~b == 0
}

// Whether no bit is set wrongly, and the first `count` starts have their own.
spec fn are_partial_masks(order: Order, starts: [Size], masks: [u64], count: Int) -> Bool {
  masks.size == order.size and every bit, start in starts {
    start < masks.size
      and (bit >= count or has_bit(masks[start], bit))
      and every at, mask in masks { order.leads(start, at) or not has_bit(mask, bit) }
  }
}

// Whether the targets have their cells' own ranges, and include each cell that's below another.
spec fn are_targets(ranges: [Range], targets: [Target]) -> Bool {
  (every target in targets {
    target.cell < ranges.size and target.high == ranges[target.cell].high
  })
    and every cell, range in ranges {
      if ranges.any(other => other.low > range.high) {
        any target in targets { target.cell == cell }
      }
    }
}
