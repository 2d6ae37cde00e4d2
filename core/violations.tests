fn graded(grade: Int) -> Range { Range { low: grade, high: grade } }

test "the trend passes over a typo, and a blank doesn't pull on it" {
  blank = Range { low: 0, high: 3 }
  ranges = [graded(3), graded(1), graded(1), blank, blank, blank, blank, graded(1), graded(2)]
  expect trend_of(Order.chain(9), ranges, grade_count: 4) == [1, 1, 1, 1, 1, 1, 1, 1, 2]
}
