// Changes one cell's grade, cost or lock. bounds.stet has the edits to its floor and ceiling.
part of monotone

// Gives a cell a grade, or makes it blank. A locked cell has to be unlocked first.
pub fn Table.set_grade(edit self, cell: Size, grade: Size?) fails InputError {
  require cell < @cells.size
  require grade is not some(number) or number < @grades.size

  spec was = old @cells[cell]
  claim never panics
  claim fails == (was.is_locked and was.grade != grade)
  claim if succeeds { @is_edit_of(old self, cell, Cell { ..was, grade }) }
  claim if fails { identical(self, old self) }
  claim if fails problem {
    problem is :locked_cell(text) and text == @description_of(cell)
  }

  if @cells[cell].is_locked and @cells[cell].grade != grade { fail :locked_cell(@describe(cell)) }
  @cells[cell].grade = grade
}

pub fn Table.set_cost(edit self, cell: Size, cost: StepCost) {
  require cell < @cells.size
  claim never panics
  claim @is_edit_of(old self, cell, Cell { ..old @cells[cell], cost })

  @cells[cell].cost = cost
}

pub fn Table.lock(edit self, cell: Size) {
  require cell < @cells.size
  claim never panics
  claim @is_edit_of(old self, cell, Cell { ..old @cells[cell], is_locked: true })

  @cells[cell].is_locked = true
}

pub fn Table.unlock(edit self, cell: Size) {
  require cell < @cells.size
  claim never panics
  claim @is_edit_of(old self, cell, Cell { ..old @cells[cell], is_locked: false })

  @cells[cell].is_locked = false
}
