part of monotone

// A consistent table, and the blanks that were filled to make it, in order.
pub data Draft { table: Table, filled: List<FilledCell> }

// A cell that was blank, and the grade that it was given.
pub data FilledCell { cell: Size, grade: Size }

// Gives each blank the grade in its range that's nearest to the wanted one. A locked blank stays
// blank. On an inconsistent table it fails as `blank_ranges` does.
pub fn Table.fill_blanks(self, wanted: Size) -> Draft fails Inconsistent | InBreach {
  require wanted < @grades.size

  // Neither end of a range falls as the input gets worse, so the nearest grade doesn't either.
  // That's why one list of ranges is enough.
  var cells = copy @cells, filled = List<FilledCell>()
  for blank in @blank_ranges() {
    if not @cells[blank.cell].is_locked {
      grade = wanted.clamp(blank.lowest, blank.highest)
      cells[blank.cell].grade = grade
      filled.push(FilledCell { cell: blank.cell, grade })
    }
  }

  Draft { table: Table { ..self, cells }, filled }
}
