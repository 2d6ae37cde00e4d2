// Finds cells and grades by name, and turns their numbers back into names.
part of monotone

// The number of the cell that has these levels, one for each axis.
pub fn Table.cell_at(self, levels: [Text]) -> Size fails InputError {
  claim never panics
  claim succeeds == are_levels_on(@axes, levels)
  claim if succeeds { result < @cells.size and has_levels(@axes, result, levels) }

  if levels.size != @axes.size { fail :wrong_level_count(@axes.size, levels.size) }

  var cell: Size = 0
  for at, axis in @axes {
    invariant cell < size_of(@axes[..at]) and has_levels(@axes[..at], cell, levels[..at])

    proof fewer_axes_fewer_cells(@axes, at + 1)
    position = axis.position_of(levels[at])
    cell = cell * axis.levels.size + position
  }

  cell
}

// A cell's level on each axis.
pub fn Table.levels_of(self, cell: Size) -> List<Text> {
  require cell < @cells.size
  claim result == levels_at(@axes, cell)
  claim @cell_at(result) == cell

  var levels = List<Text>(), rest = cell
  for at, axis in reverse @axes {
    invariant levels_at(@axes, cell) == levels_at(@axes[..at], rest) + levels.reversed()

    levels.push(axis.levels[rest % axis.levels.size])
    rest /= axis.levels.size
  }

  levels.reverse()
  proof levels_name_one_cell(@axes, cell)
  levels
}

pub fn Table.grade_named(self, name: Str) -> Size fails InputError {
  claim succeeds == @grades.has(name)
  claim if succeeds { result < @grades.size and @grades[result] == name }

  @grades.find_where(grade => grade == name) else fail :unknown_grade(name)
}

// The name of a cell's grade, or "" if it's blank, as `Table.new` takes it.
pub fn Table.grade_name(self, cell: Size) -> Str {
  require cell < @cells.size
  claim if @cells[cell].grade is some(grade) { @grade_named(result) == grade } else { result == "" }

  if @cells[cell].grade is some(grade) { @grades[grade] } else { "" }
}

// A cell's levels and grade for a person to read, such as "likely/minor (high)".
pub fn Table.describe(self, cell: Size) -> Text {
  require cell < @cells.size
  claim result == @description_of(cell)

  grade = if @cells[cell].grade is none { "blank" } else { @grade_name(cell) }
  "{@levels_of(cell).join("/")} ({grade})"
}

// A violation for a person to read.
pub fn Table.explain(self, violation: Violation) -> Text {
  require violation.better < @cells.size, violation.worse < @cells.size
  claim result == @explanation_of(violation)

  "{@describe(violation.better)} is a better input than {@describe(violation.worse)}"
}
