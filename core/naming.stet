// Picks the cells that a breach or a failure names. Of several that are equally strict, it picks
// the one that `limits` would in the product of the factors, but without making all of that
// product's links. `order` is the same order, and may have other links.
import ./limits { Range, are_ceilings, are_floors, are_guesses, mirrored }
import ./order { Order, leads_on, link_leads }
import ./product { is_product, size_of_all, step_leads }

// For each cell, the one with the lowest `high` among itself and the cells after it.
pub fn ceiling_cells(factors: [Order], order: Order, ranges: [Range]) -> List<Size> {
  proved require is_product(factors, order) and ranges.size == order.size
  claim are_ceilings(order, ranges, result)

  var cells = List.filled_by(order.size, cell => Size(cell))
  for at in reverse 0..factors.size { look_along(factors, at, order, ranges, edit cells) }
  limits.improved_ceilings(order, ranges, cells)
}

// For each cell, the one with the highest `low` among itself and the cells before it.
pub fn floor_cells(factors: [Order], order: Order, ranges: [Range]) -> List<Size> {
  proved require is_product(factors, order) and ranges.size == order.size
  claim are_floors(order, ranges, result)

  // A reversed product lists its factors' links in the opposite order too.
  (reversals, reversal, mirror) = (product.reversed(factors), order.reversed(), mirrored(ranges))
  var cells = List.filled_by(order.size, cell => Size(cell))
  for at in 0..factors.size { look_along(reversals, at, reversal, mirror, edit cells) }
  limits.improved_ceilings(reversal, mirror, cells)
}

// Passes lower ceilings back along one factor's links, wherever the product repeats them.
fn look_along(
  factors: [Order],
  at: Size,
  order: Order,
  ranges: [Range],
  edit ceilings: List<Size>,
) {
  proved require is_product(factors, order) and at < factors.size
  proved require are_guesses(order, ranges, ceilings)
  claim are_guesses(order, ranges, ceilings)

  factor = factors[at]
  if factor.links.is_empty() { return }

  stride = product.size(factors[at + 1..])
  for block in 0..product.size(factors[..at]) {
    invariant are_guesses(order, ranges, ceilings)

    for link in reverse factor.links {
      for offset in 0..stride {
        better = (block * factor.size + link.better) * stride + offset
        worse = (block * factor.size + link.worse) * stride + offset
        if ranges[ceilings[worse]].high < ranges[ceilings[better]].high {
          proof link_leads(factor, link.better, link.worse)
          proof step_leads(factors, at, block, link.better, link.worse, offset)
          proof leads_on(order, better, worse, ceilings[worse])
          ceilings[better] = ceilings[worse]
        }
      }
    }
  }
}
