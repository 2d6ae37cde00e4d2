const one_link: List<Link> = [Link { better: 0, worse: 1 }]

expect best_upper_side([], []) == []
expect best_upper_side(one_link, [-1, 1]) == [false, true]
expect best_upper_side(one_link, [3, -2]) == [true, true]
expect best_upper_side(one_link, [2, -3]) == [false, false]

test "a tie goes to the upper side" { expect best_upper_side(one_link, [2, -2]) == [true, true] }

fn answer(amounts: [i128], is_cut_off: [Bool], distances: [Size] = [1, 0]) -> Flow {
  Flow { amounts, is_cut_off, distances }
}

test "the check refuses each kind of wrong answer" {
  expect is_maximal(one_link, [3, -2], answer([2], [true, true]))

  // The upper side is short, and then the lower side has excess.
  expect not is_maximal(one_link, [2, -3], answer([2], [true, true]))
  expect not is_maximal(one_link, [3, -2], answer([2], [false, false]))

  // A link leaves the upper side, flow crosses the cut, and flow goes backward.
  expect not is_maximal(one_link, [3, -2], answer([0], [true, false]))
  expect not is_maximal(one_link, [1, -1], answer([1], [false, true]))
  expect not is_maximal(one_link, [-1, 1], answer([-1], [true, true]))

  expect not is_maximal(one_link, [0, 0], answer([], [true, true]))
  expect not is_maximal(one_link, [0, 0], answer([0], [true]))
}

test "the check refuses a best side that isn't the largest, whatever distances come with it" {
  distances: List<Size> = [each(0..3), each(0..3)]
  expect not is_maximal(one_link, [2, -2], answer([2], [false, false], distances))

  // The worse node has no flow to send back to the one that's short.
  expect not is_maximal(one_link, [-1, 0], answer([0], [false, false], distances))

  // A node that's on the upper side is no way out.
  expect not is_maximal(one_link, [0, 1], answer([0], [false, true], distances))
}

test "the check follows the distances along a link, or back along its flow" {
  expect is_maximal(one_link, [2, -3], answer([2], [false, false], [1, 0]))
  expect is_maximal(one_link, [2, -3], answer([3], [false, false], [0, 1]))
  expect not is_maximal(one_link, [2, -3], answer([2], [false, false], []))
}

type Node = Int where 0 <= it < 7

test "it's the largest of the best sides, by trying all" (pairs: [(Node, Node)], gains: [i8; 7]) {
  var best_gain = 0, largest = 0
  for side in 0..1 << 7 {
    if pairs.any(((better, worse)) => has(side, better) and not has(side, worse)) { continue }

    var gain = 0
    for node in 0..7 {
      if has(side, node) { gain += gains[node] }
    }

    if gain > best_gain { (best_gain, largest) = (gain, 0) }
    if gain == best_gain { largest |= side }
  }

  links = pairs.map(((better, worse)) => Link { better, worse })
  expect best_upper_side(links, gains.map(gain => i128(gain)))
    == List.filled_by(7, node => has(largest, node))
}

fn has(side: Int, node: Int) -> Bool { (side >> node) & 1 == 1 }
