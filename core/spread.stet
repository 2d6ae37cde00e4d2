// Makes a start on a flow, in a few passes over the links.
//
// If one way of changing a grade is far dearer than the other, a single node can have enough excess
// for a million that are short, or lack as much as a million have. The solver would serve those one
// at a time, and this serves them all at once. Any start leads to the same cut, so only speed
// depends on it.
import ./order { Link }

// An excess that covers no more than one part in this many of what's lacking is left to the solver.
// Handing out many small ones makes bad guesses, which take longer to undo than they save.
const small_share = 32

// Returns how much each link carries, and moves that much excess along it.
pub fn first_amounts(links: [Link], edit excesses: List<i128>) -> List<i128> {
  if (excesses.max() else 0) >= -(excesses.min() else 0) { return hand_out(links, edit excesses) }

  // Gathering toward a node that's short is the same as handing out, with everything upside down.
  upside_down = List.filled_by(links.size, at => links[links.size - 1 - at].flipped())
  for edit excess in excesses { excess = -excess }
  var amounts = hand_out(upside_down, edit excesses)
  for edit excess in excesses { excess = -excess }
  amounts.reverse()
  amounts
}

// Each node that's short is supplied by the node before it that has the most, while that lasts. One
// pass is enough for each step, given how an Order lists its links.
fn hand_out(links: [Link], edit excesses: List<i128>) -> List<i128> {
  var needs = excesses.map(excess => max(-excess, 0)), amounts = List.filled(links.size, i128(0))
  least_supply = needs.sum() / small_share
  var supplies = excesses.map(excess => if excess > least_supply { excess } else { 0 })
  if supplies.all(supply => supply == 0) { return amounts }

  // A node's inlet is the last link on the way from its supplier.
  var inlets = List.filled(excesses.size, links.size)
  for at, link in links {
    if supplies[link.better] > supplies[link.worse] {
      supplies[link.worse] = supplies[link.better]
      inlets[link.worse] = at
    }
  }

  // A node needs what it lacks, and what it has to pass on.
  for at, link in reverse links {
    if inlets[link.worse] == at { needs[link.better] += needs[link.worse] }
  }

  for at, link in links {
    if inlets[link.worse] == at and excesses[link.better] > 0 {
      amounts[at] = min(needs[link.worse], excesses[link.better])
      excesses[link.better] -= amounts[at]
      excesses[link.worse] += amounts[at]
    }
  }

  amounts
}
