// Why an axis, a table or an edit was refused.
pub type InputError =
  | no_levels(axis: Text)
  | repeated_level(axis: Text, level: Text)
  | unknown_level(axis: Text, level: Text)
  | circular_order(axis: Text, levels: List<Text>)

InputError is Shown {
  fn text(self) -> Text {
    match self {
      :no_levels(axis) => "the axis \"{axis}\" has no levels"
      :repeated_level(axis, level) => "the axis \"{axis}\" has the level \"{level}\" twice"
      :unknown_level(axis, level) => "the axis \"{axis}\" has no level \"{level}\""
      :circular_order(axis, levels) =>
        "the order of the axis \"{axis}\" goes in a circle: {levels.join(", ")}"
    }
  }
}
