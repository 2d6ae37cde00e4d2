// Says whether a table is consistent, and where it isn't. bounds.stet lists the breaches.
part of monotone

// The table has this violation, and maybe others, so no grade in a blank cell would make it
// consistent.
pub data Inconsistent { violation: Violation, description: Text }

Inconsistent is Shown {
  fn text(self) -> Text { "the table is inconsistent: {@description}" }
}

// The table has no violations, but it has this breach, and maybe others.
pub data InBreach { breach: Breach, description: Text }

InBreach is Shown {
  fn text(self) -> Text { "the table is inconsistent: {@description}" }
}

// Whether the table has no violations and no breaches.
pub fn Table.is_consistent(self) -> Bool {
  claim result == @is_consistent_with(@grading())

  proof clashes_are_inconsistencies(self, @grading(), @bounded_ranges())
  limits.first_clash(@order, @bounded_ranges()) is none
}

// Every pair of cells in which the better input has the more severe grade, whether or not they're
// neighbors. They're sorted by the better cell, and then by the worse one.
pub fn Table.violations(self) -> List<Violation> {
  claim every pair: Violation {
    result.has(pair) == @violates(@grading(), pair.better, pair.worse)
  }

  claim every at in 1..result.size { result[at - 1] < result[at] }

  violations.list(@factors(), @order, @graded_ranges(), @grades.size)
}

// The grades that each cell can have, given all of the grades and bounds. If the table is
// inconsistent, this fails with a violation if there is one, and otherwise with the first breach.
fn Table.consistent_ranges(self) -> List<Range> fails Inconsistent | InBreach {
  claim succeeds == @is_consistent_with(@grading())
  claim if fails Inconsistent(problem) { @is_violation_report(problem) }
  claim if fails InBreach(problem) { @is_breach_report(problem) }
  claim if succeeds {
    has_no_clash(@order, @bounded_ranges())
      and limits.is_tight(@order, result)
      and every cell, range in result { is_tightened(@order, @bounded_ranges(), cell, range) }
  }

  proof clashes_are_inconsistencies(self, @grading(), @bounded_ranges())
  if limits.tighten(@order, @bounded_ranges()) is some(ranges) { return ranges }

  if @clash_to_name(@graded_ranges()) is some(violation) {
    fail Inconsistent { violation, description: @explain(violation) }
  }

  breach = @breaches()[0]
  fail InBreach { breach, description: @explain_breach(breach) }
}

// Pins every graded cell to its grade.
fn Table.graded_ranges(self) -> List<Range> {
  claim @pins(@grading(), result)

  @cells.map(cell => range_for(cell.grade, @grades.size))
}

// The same, within each cell's own bounds. A grade that breaks one of those leaves an empty range.
fn Table.bounded_ranges(self) -> List<Range> {
  claim @confines(@grading(), result)

  @cells.map(cell => {
    pinned = range_for(cell.grade, @grades.size)
    Range {
      low: max(pinned.low, cell.floor else 0),
      high: min(pinned.high, cell.ceiling else (@grades.size - 1)),
    }
  })
}

fn range_for(pinned: Size?, grade_count: Size) -> Range {
  Range { low: pinned else 0, high: pinned else (grade_count - 1) }
}
