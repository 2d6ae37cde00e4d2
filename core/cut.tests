const one_link: List<Link> = [Link { better: 0, worse: 1 }]

expect best_upper_side([], []) == []
expect best_upper_side(one_link, [-1, 1]) == [false, true]
expect best_upper_side(one_link, [3, -2]) == [true, true]
expect best_upper_side(one_link, [2, -3]) == [false, false]

test "a tie goes to the upper side" { expect best_upper_side(one_link, [2, -2]) == [true, true] }

test "the check refuses each kind of wrong answer" {
  expect is_maximal(one_link, [3, -2], Flow { amounts: [2], is_cut_off: [true, true] })

  // The upper side is short, and then the lower side has excess.
  expect not is_maximal(one_link, [2, -3], Flow { amounts: [2], is_cut_off: [true, true] })
  expect not is_maximal(one_link, [3, -2], Flow { amounts: [2], is_cut_off: [false, false] })

  // A link leaves the upper side, flow crosses the cut, and flow goes backward.
  expect not is_maximal(one_link, [3, -2], Flow { amounts: [0], is_cut_off: [true, false] })
  expect not is_maximal(one_link, [1, -1], Flow { amounts: [1], is_cut_off: [false, true] })
  expect not is_maximal(one_link, [-1, 1], Flow { amounts: [-1], is_cut_off: [true, true] })

  expect not is_maximal(one_link, [0, 0], Flow { amounts: [], is_cut_off: [true, true] })
  expect not is_maximal(one_link, [0, 0], Flow { amounts: [0], is_cut_off: [true] })
}

type Node = Int where 0 <= it < 7

test "it's the largest of the best sides, by trying all" (pairs: [(Node, Node)], gains: [i8; 7]) {
  var best_gain = 0, largest = 0
  for side in 0..1 << 7 {
    if pairs.any(((better, worse)) => has(side, better) and not has(side, worse)) { continue }

    var gain = 0
    for node in 0..7 {
      if has(side, node) { gain += gains[node] }
    }

    if gain > best_gain { (best_gain, largest) = (gain, 0) }
    if gain == best_gain { largest |= side }
  }

  links = pairs.map(((better, worse)) => Link { better, worse })
  expect best_upper_side(links, gains.map(gain => i128(gain)))
    == List.filled_by(7, node => has(largest, node))
}

fn has(side: Int, node: Int) -> Bool { (side >> node) & 1 == 1 }
