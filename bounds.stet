// A floor binds its own cell and every cell with a worse input. A ceiling binds its own cell and
// every cell with a better input.
part of monotone

// A floor or a ceiling, and the cell that sets it.
pub data Bound { grade: Size, set_at: Size }

// A cell whose grade is outside the bounds that bind it, or which they leave no grade at all. It
// has the strictest floor and the strictest ceiling among those, whether or not they're at fault.
pub data Breach { cell: Size, floor: Bound?, ceiling: Bound? }

type Fault = no_grade_fits(Bound, Bound) | below(Bound) | above(Bound)

// Sets the mildest grade that's allowed, or clears it. The cell's grade stays as it is.
pub fn Table.set_floor(edit self, cell: Size, floor: Size?) fails InputError {
  require cell < @cells.size
  require floor is not some(grade) or grade < @grades.size

  spec was = old @cells[cell]
  claim never panics
  claim succeeds == are_in_order(floor, was.ceiling)
  claim if succeeds { @is_edit_of(old self, cell, Cell { ..was, floor }) }
  claim if fails { identical(self, old self) }
  claim if fails problem { @is_refusal_of(cell, floor, was.ceiling, problem) }

  @check_bounds(cell, floor, @cells[cell].ceiling)
  @cells[cell].floor = floor
}

// Sets the most severe grade that's allowed, or clears it. The cell's grade stays as it is.
pub fn Table.set_ceiling(edit self, cell: Size, ceiling: Size?) fails InputError {
  require cell < @cells.size
  require ceiling is not some(grade) or grade < @grades.size

  spec was = old @cells[cell]
  claim never panics
  claim succeeds == are_in_order(was.floor, ceiling)
  claim if succeeds { @is_edit_of(old self, cell, Cell { ..was, ceiling }) }
  claim if fails { identical(self, old self) }
  claim if fails problem { @is_refusal_of(cell, was.floor, ceiling, problem) }

  @check_bounds(cell, @cells[cell].floor, ceiling)
  @cells[cell].ceiling = ceiling
}

fn Table.check_bounds(self, cell: Size, floor: Size?, ceiling: Size?) fails InputError {
  if floor is some(low) and ceiling is some(high) and low > high {
    fail :floor_above_ceiling(@describe(cell), @grades[low], @grades[high])
  }
}

// Every cell that's in breach, in order.
pub fn Table.breaches(self) -> List<Breach> {
  claim result.map(breach => Int(breach.cell))
    == range_list(0, @cells.size).filter(cell => @is_in_breach(@grading(), cell))
  claim every breach in result { @has_strictest_bounds(breach) }

  // A missing bound lies outside the grades, so that it loses even to one that rules nothing out.
  ranges =
    @cells.map(cell => Range { low: cell.floor else -1, high: cell.ceiling else @grades.size })
  (floor_setters, ceiling_setters) = @setters_to_name(ranges)

  var breaches = List<Breach>()
  for cell in 0..@cells.size {
    // The breaches so far are those of the cells before this one.
    invariant breaches.map(breach => Int(breach.cell))
      == range_list(0, cell).filter(at => @is_in_breach(@grading(), at))

    breach = Breach {
      cell,
      floor: bound_of(@cells[floor_setters[cell]].floor, floor_setters[cell]),
      ceiling: bound_of(@cells[ceiling_setters[cell]].ceiling, ceiling_setters[cell]),
    }

    proof fault_is_a_breach(self, breach)
    if breach.fault(@cells[cell].grade) is not none { breaches.push(breach) }
  }

  breaches
}

fn bound_of(grade: Size?, set_at: Size) -> Bound? { Bound { grade: try grade, set_at } }

// What's wrong if the cell has this grade, or is blank.
fn Breach.fault(self, grade: Size?) -> Fault? {
  if @floor is some(floor) and @ceiling is some(ceiling) and floor.grade > ceiling.grade {
    return :no_grade_fits(floor, ceiling)
  }

  actual = try grade
  if @floor is some(floor) and actual < floor.grade { return :below(floor) }
  if @ceiling is some(ceiling) and actual > ceiling.grade { return :above(ceiling) }
  none
}

// A breach for a person to read, with just the bounds that are at fault. It's out of date if one of
// its bounds has since been changed, or if they no longer put its cell in breach. The breach
// should come from this table or one with the same axes, since it's taken at its word that its
// bounds bind its cell.
pub fn Table.explain_breach(self, breach: Breach) -> Text {
  require breach.cell < @cells.size

  spec out_of_date = "the breach at " + @description_of(breach.cell) + " is out of date"
  claim if @still_holds(breach) {
    @is_explanation_of(breach, result)
  } else {
    result == out_of_date
  }

  // A fresh breach is never out of date. The claim above doesn't say so, since it leaves open
  // whether a fresh breach still holds.
  claim if @has_strictest_bounds(breach) and @is_in_breach(@grading(), breach.cell) {
    @is_explanation_of(breach, result)
  }

  // However old a breach is, it never blames a cell that's within its bounds.
  claim if @are_binding(breach) and not @is_in_breach(@grading(), breach.cell) {
    result == out_of_date
  }

  // If the bounds leave any grade, they leave the mildest that the floor allows.
  prove if @still_holds(breach) and @cells[breach.cell].grade is none {
    rules_out(breach, breach.floor?.grade else 0)
  }

  cell = @describe(breach.cell)
  fault = @present_fault(breach) else return "the breach at {cell} is out of date"
  match fault {
    :no_grade_fits(floor, ceiling) => {
      (lowest, highest) = (@describe_bound(floor), @describe_bound(ceiling))
      "no grade for {cell} fits both the floor {lowest}, and the ceiling {highest}"
    }
    :below(floor) => "{cell} is below the floor {@describe_bound(floor)}"
    :above(ceiling) => "{cell} is above the ceiling {@describe_bound(ceiling)}"
  }
}

// What's wrong with a breach's cell now, if the bounds that it records are all still set.
fn Table.present_fault(self, breach: Breach) -> Fault? {
  if breach.floor is some(floor) and @cells.get(floor.set_at)?.floor != floor.grade { return none }
  if breach.ceiling is some(ceiling) and @cells.get(ceiling.set_at)?.ceiling != ceiling.grade {
    return none
  }

  breach.fault(@cells[breach.cell].grade)
}

fn Table.describe_bound(self, bound: Bound) -> Text {
  require bound.grade < @grades.size, bound.set_at < @cells.size
  claim result == @bound_description_of(bound)

  "{@grades[bound.grade]}, set at {@levels_of(bound.set_at).join("/")}"
}
