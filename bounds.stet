// A floor binds its own cell and every cell with a worse input. A ceiling binds its own cell and
// every cell with a better input.
part of monotone

// Sets the mildest grade that's allowed, or clears it. The cell's grade stays as it is.
pub fn Table.set_floor(edit self, cell: Size, floor: Size?) fails InputError {
  require cell < @cells.size
  require floor is not some(grade) or grade < @grades.size

  spec was = old @cells[cell]
  claim never panics
  claim succeeds == are_in_order(floor, was.ceiling)
  claim if succeeds { @is_edit_of(old self, cell, Cell { ..was, floor }) }
  claim if fails { identical(self, old self) }
  claim if fails problem { @is_refusal_of(cell, floor, was.ceiling, problem) }

  @check_bounds(cell, floor, @cells[cell].ceiling)
  @cells[cell].floor = floor
}

// Sets the most severe grade that's allowed, or clears it. The cell's grade stays as it is.
pub fn Table.set_ceiling(edit self, cell: Size, ceiling: Size?) fails InputError {
  require cell < @cells.size
  require ceiling is not some(grade) or grade < @grades.size

  spec was = old @cells[cell]
  claim never panics
  claim succeeds == are_in_order(was.floor, ceiling)
  claim if succeeds { @is_edit_of(old self, cell, Cell { ..was, ceiling }) }
  claim if fails { identical(self, old self) }
  claim if fails problem { @is_refusal_of(cell, was.floor, ceiling, problem) }

  @check_bounds(cell, @cells[cell].floor, ceiling)
  @cells[cell].ceiling = ceiling
}

fn Table.check_bounds(self, cell: Size, floor: Size?, ceiling: Size?) fails InputError {
  if floor is some(low) and ceiling is some(high) and low > high {
    fail :floor_above_ceiling(@describe(cell), @grades[low], @grades[high])
  }
}
