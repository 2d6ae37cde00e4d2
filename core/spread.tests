const fork: List<Link> = [
  Link { better: 0, worse: 1 },
  Link { better: 1, worse: 2 },
  Link { better: 1, worse: 3 },
]

test "a large excess is handed out to all that are short after it" {
  var excesses: List<i128> = [9, 0, -2, -3]
  expect first_amounts(fork, edit excesses) == [5, 2, 3]
  expect excesses == [4, 0, 0, 0]
}

test "a node that lacks the most gathers from all before it" {
  var excesses: List<i128> = [1, 2, -9, 4]
  expect first_amounts(fork, edit excesses) == [1, 3, 0]
  expect excesses == [0, 0, -6, 4]
}

test "an excess that's too small for all goes as far as it can" {
  var excesses: List<i128> = [4, 0, -2, -3]
  expect first_amounts(fork, edit excesses) == [4, 2, 2]
  expect excesses == [0, 0, 0, -1]
}

test "an excess that's a small share of what's lacking stays where it is" {
  var excesses: List<i128> = [1] + List.filled(small_share, i128(-1))
  expect first_amounts(fork, edit excesses) == [0, 0, 0]
}
