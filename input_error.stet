// Why an axis, a table or an edit was refused.
pub type InputError =
  | no_levels(axis: Text)
  | repeated_level(axis: Text, level: Text)
  | unknown_level(axis: Text, level: Text)
  | circular_order(axis: Text, levels: List<Text>)
  | no_grades
  | unnamed_grade
  | repeated_grade(grade: Text)
  | unknown_grade(grade: Text)
  | wrong_cell_count(level_counts: List<Size>, given: Size)
  | wrong_level_count(axis_count: Size, given: Size)
  | locked_cell(description: Text)
  | floor_above_ceiling(description: Text, floor: Text, ceiling: Text)

InputError is Shown {
  fn text(self) -> Text {
    match self {
      :no_levels(axis) => "the axis \"{axis}\" has no levels"
      :repeated_level(axis, level) => "the axis \"{axis}\" has the level \"{level}\" twice"
      :unknown_level(axis, level) => "the axis \"{axis}\" has no level \"{level}\""
      :circular_order(axis, levels) =>
        "the order of the axis \"{axis}\" goes in a circle: {levels.join(", ")}"
      :no_grades => "the table has no grades"
      :unnamed_grade => "a grade needs a name, since an empty one means a blank cell"
      :repeated_grade(grade) => "the grade \"{grade}\" is listed twice"
      :unknown_grade(grade) => "there's no grade \"{grade}\""
      :wrong_cell_count(level_counts, given) =>
        "a table of shape {level_counts} can't have {given.with_noun("cell", "cells")}"
      :wrong_level_count(axis_count, given) =>
        "a cell of this table has {axis_count.with_noun("level", "levels")}, and not {given}"
      :locked_cell(description) => "the cell {description} is locked"
      :floor_above_ceiling(description, floor, ceiling) =>
        "the cell {description} can't have the floor {floor} above the ceiling {ceiling}"
    }
  }
}
