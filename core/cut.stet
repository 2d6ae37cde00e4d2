// Splits nodes into an upper and a lower side by a minimum cut. Each node has a gain for being on
// the upper side, and a link forbids its better end to be there without its worse end.
import ./flow { Flow }
import ./order { Link }

// Flags the nodes of the upper side that gains the most. Of several, it's the largest.
pub fn best_upper_side(links: [Link], gains: [i128]) -> List<Bool> {
  found = flow.maximum_flow(links, gains)
  if not is_maximal(links, gains, found) { panic("the flow solver stopped short of a minimum cut") }
  found.is_cut_off
}

// A flow shows that a cut is the best one if no flow crosses it, no link leaves the upper side, and
// only the upper side has excess left while only the lower side is short. The solver needs no proof
// of its own, since each of its answers has to pass this.
fn is_maximal(links: [Link], gains: [i128], found: Flow) -> Bool {
  is_upper = found.is_cut_off
  if found.amounts.size != links.size or is_upper.size != gains.size { return false }

  var excesses = copy gains
  for at, link in links {
    amount = found.amounts[at]
    if amount < 0 { return false }
    if is_upper[link.better] != is_upper[link.worse] and (is_upper[link.better] or amount > 0) {
      return false
    }

    excesses[link.better] -= amount
    excesses[link.worse] += amount
  }

  every node, excess in excesses {
    if is_upper[node] { excess >= 0 } else { excess <= 0 }
  }
}
