// The terms that the claims are written in. None of this is compiled.
//
// A grading is a list with a grade for each cell, or none where the cell is blank.
part of monotone

pub spec fn Table.grading(self) -> [Size?] { @cells.map(cell => cell.grade) }

// Whether cell `a` has an input that's at least as good as cell `b`'s, on every axis.
pub spec fn is_no_worse(axes: [Axis], a: Int, b: Int) -> Bool {
  last = axes.last() else return true
  width = last.levels.size
  last.is_no_worse(a % width, b % width)
    and is_no_worse(axes[..axes.size - 1], a / width, b / width)
}

// Whether a better input gets a more severe grade.
pub spec fn Table.violates(self, grading: [Size?], better: Int, worse: Int) -> Bool {
  0 <= better < grading.size
    and 0 <= worse < grading.size
    and is_no_worse(@axes, better, worse)
    and grading[better] is some(first)
    and grading[worse] is some(second)
    and first > second
}

// Whether a grading has no violations.
pub spec fn Table.is_sound(self, grading: [Size?]) -> Bool {
  every better in 0..grading.size {
    every worse in 0..grading.size { not @violates(grading, better, worse) }
  }
}

// Whether a range has every grade that would keep the table consistent, and no other.
pub spec fn Table.is_exact(self, blank: BlankRange) -> Bool {
  blank.cell < @cells.size and blank.highest < @grades.size and every grade in 0..@grades.size {
    @is_sound(@grading().with_item_at(blank.cell, grade))
      == (blank.lowest <= grade <= blank.highest)
  }
}
