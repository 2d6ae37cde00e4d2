// Says which grades would fit each blank cell, and fills the blanks in.
part of monotone

// The grades that a blank cell could be given, from `lowest` to `highest` and including both.
pub data BlankRange { cell: Size, lowest: Size, highest: Size }

// A consistent table, and the blanks that were filled to make it, in order.
pub data Draft { table: Table, filled: List<FilledCell> }

// A cell that was blank, and the grade that it was given.
pub data FilledCell { cell: Size, grade: Size }

// The range of each blank cell, in the order of the cells. Each range supposes that the other
// blanks stay blank, so ask again after you fill one.
pub fn Table.blank_ranges(self) -> List<BlankRange> fails Inconsistent | InBreach {
  claim succeeds == @is_consistent_with(@grading())
  claim if fails Inconsistent(problem) { @is_violation_report(problem) }
  claim if fails InBreach(problem) { @is_breach_report(problem) }

  claim if succeeds {
    result.map(blank => Int(blank.cell))
      == range_list(0, @cells.size).filter(cell => @cells[cell].grade is none)
  }

  claim if succeeds {
    every blank in result { @is_exact(blank) }
  }

  ranges = @consistent_ranges()
  var blanks = List<BlankRange>()
  for cell, range in ranges {
    invariant blanks.map(blank => Int(blank.cell))
      == range_list(0, cell).filter(at => @cells[at].grade is none)
    invariant every blank in blanks { @is_exact(blank) }

    if @cells[cell].grade is none {
      prove every grade in 0..@grades.size {
        @is_consistent_with(@grading().with_item_at(cell, grade))
          == (range.low <= grade <= range.high)
      } by {
        tight_range_is_exact(self, @bounded_ranges(), cell, range, grade)
      }

      blanks.push(BlankRange { cell, lowest: range.low, highest: range.high })
    }
  }

  blanks
}

// Gives each blank the grade in its range that's nearest to the wanted one. A locked blank stays
// blank. On an inconsistent table it fails as `blank_ranges` does.
pub fn Table.fill_blanks(self, wanted: Size) -> Draft fails Inconsistent | InBreach {
  require wanted < @grades.size

  // It fails just when the table is inconsistent, and says why.
  claim succeeds == @is_consistent_with(@grading())
  claim if fails Inconsistent(problem) { @is_violation_report(problem) }
  claim if fails InBreach(problem) { @is_breach_report(problem) }

  // Each unlocked blank gets the nearest grade that fits, and nothing else changes.
  claim if succeeds {
    result.table.is_regrading_of(self) and @is_filling(result.table.grading(), wanted)
  }

  claim if succeeds { result.table.is_consistent_with(result.table.grading()) }
  claim if succeeds { result.table.keeps_locks_of(self) }
  claim if succeeds { @are_filled_in(result.table.grading(), result.filled) }
  claim if succeeds and every cell in @cells { not is_unlocked_blank(cell) } {
    identical(result.table, self) and result.filled == []
  }

  // Neither end of a range falls as the input gets worse, so the nearest grade doesn't either.
  // That's why one list of ranges is enough.
  blanks = @blank_ranges()
  var cells = copy @cells, filled = List<FilledCell>()
  for done, blank in blanks {
    invariant cells.size == @cells.size
    invariant every at, was in @cells { cells[at] == Cell { ..was, grade: cells[at].grade } }
    invariant every at, was in @cells {
      if not was.is_locked and blanks[..done].map(one => Int(one.cell)).has(at) {
        cells[at].grade is some(grade) and @is_nearest_fit(at, grade, wanted)
      } else {
        cells[at].grade == was.grade
      }
    }

    invariant filled.map(one => Int(one.cell))
      == blanks[..done].map(one => Int(one.cell)).filter(at => not @cells[at].is_locked)
    invariant every one in filled { one.cell < cells.size and cells[one.cell].grade == one.grade }

    if not @cells[blank.cell].is_locked {
      grade = wanted.clamp(blank.lowest, blank.highest)
      cells[blank.cell].grade = grade
      filled.push(FilledCell { cell: blank.cell, grade })
    }
  }

  table = Table { ..self, cells }
  proof filling_is_consistent(self, table.grading(), wanted)
  proof regrading_keeps_consistency(self, table, table.grading())
  prove filled.map(one => Int(one.cell))
    == range_list(0, @cells.size)
      .filter(at => @cells[at].grade is none)
      .filter(at => not @cells[at].is_locked)
  proof changed_cells_are_unlocked_blanks(self, table.grading(), wanted, @cells.size)
  Draft { table, filled }
}
