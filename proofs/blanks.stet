// Why grades that each fit a table alone also fit it together, if each is the nearest to the same
// wanted grade.
part of monotone

// Whether a grade is at least every `low` up to a cell, and at most every `high` from it on.
spec fn is_between(order: Order, ranges: [Range], cell: Int, grade: Int) -> Bool {
  every other, range in ranges {
    (not order.leads(other, cell) or range.low <= grade)
      and (not order.leads(cell, other) or grade <= range.high)
  }
}

proof fn fitting_is_lying_between(table: Table, cell: Int, grade: Size) {
  require table.is_consistent_with(table.grading())
  require 0 <= cell < table.cells.size, table.cells[cell].grade is none, grade < table.grades.size

  spec ranges = table.confining(table.grading())
  claim table.fits(cell, grade) == is_between(table.order, ranges, cell, grade)

  filled = table.grading().with_item_at(cell, grade)
  clashes_are_inconsistencies(table, filled, table.confining(filled))
}

// If the better cell had the more severe grade, each grade from one to the other would fit both
// cells, and one of those would be nearer for one of them.
proof fn nearest_fits_rise(table: Table, grading: [Size?], wanted: Size, better: Int, worse: Int) {
  require table.is_consistent_with(table.grading()), table.is_filling(grading, wanted)
  require 0 <= better < grading.size, 0 <= worse < grading.size, table.order.leads(better, worse)
  require is_unlocked_blank(table.cells[better]), is_unlocked_blank(table.cells[worse])
  claim (grading[better] else 0) <= (grading[worse] else 0)

  if grading[better] is some(first) and grading[worse] is some(second) and first > second {
    middle = min(max(wanted, second), first)
    prove every other in 0..grading.size {
      (not table.order.leads(other, better) or table.order.leads(other, worse))
        and (not table.order.leads(worse, other) or table.order.leads(better, other))
    } by {
      if table.order.leads(other, better) { leads_on(table.order, other, better, worse) }
    }

    fitting_is_lying_between(table, better, first)
    fitting_is_lying_between(table, worse, second)
    fitting_is_lying_between(table, better, middle)
    fitting_is_lying_between(table, worse, middle)

    // It's nearer than one of the two grades, so that one wasn't the nearest fit.
    prove table.fits(better, middle) and table.fits(worse, middle)
  }
}

proof fn filling_is_consistent(table: Table, grading: [Size?], wanted: Size) {
  require table.is_consistent_with(table.grading()), table.is_filling(grading, wanted)
  claim table.is_grading(grading) and table.is_consistent_with(grading)

  ranges = table.confining(grading)
  prove every better in 0..ranges.size {
    every worse in 0..ranges.size { not is_clash(table.order, ranges, better, worse) }
  } by {
    if table.order.leads(better, worse) {
      (is_first_new, is_second_new) =
        (is_unlocked_blank(table.cells[better]), is_unlocked_blank(table.cells[worse]))
      if is_first_new {
        fitting_is_lying_between(table, better, grading[better] else 0)
      }

      if is_second_new {
        fitting_is_lying_between(table, worse, grading[worse] else 0)
      }

      if is_first_new and is_second_new { nearest_fits_rise(table, grading, wanted, better, worse) }
    }
  }

  // No two cells clash, so the grading is consistent.
  clashes_are_inconsistencies(table, grading, ranges)
}

proof fn changed_cells_are_unlocked_blanks(
  table: Table,
  grading: [Size?],
  wanted: Size,
  count: Int,
) {
  require table.is_filling(grading, wanted), 0 <= count <= table.cells.size
  decreases count
  claim range_list(0, count).filter(at => grading[at] != table.cells[at].grade)
    == range_list(0, count)
      .filter(at => table.cells[at].grade is none)
      .filter(at => not table.cells[at].is_locked)

  if count > 0 {
    changed_cells_are_unlocked_blanks(table, grading, wanted, count - 1)
  }
}
