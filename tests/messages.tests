import monotone { InputError }
import ./examples { grid }

fn shown(error: InputError) -> Text { "{error}" }

test "an axis's errors name the axis" {
  expect shown(:no_levels("site")) == `the axis "site" has no levels`
  expect shown(:repeated_level("site", "lab")) == `the axis "site" has the level "lab" twice`
  expect shown(:unknown_level("site", "moon")) == `the axis "site" has no level "moon"`
  expect shown(:circular_order("site", ["lab", "rig"]))
    == `the order of the axis "site" goes in a circle: lab, rig`
}

test "a table's errors say what's wrong" {
  expect shown(:no_grades) == "the table has no grades"
  expect shown(:unnamed_grade) == "a grade needs a name, since an empty one means a blank cell"
  expect shown(:repeated_grade("low")) == `the grade "low" is listed twice`
  expect shown(:unknown_grade("lo")) == `there's no grade "lo"`
  expect shown(:wrong_cell_count([2, 3], 1)) == "a table of shape [2, 3] can't have 1 cell"
  expect shown(:wrong_level_count(2, 3)) == "a cell of this table has 2 levels, and not 3"
  expect shown(:locked_cell("rare (low)")) == "the cell rare (low) is locked"
}

test "an inconsistent table's failure names both cells" {
  _ = grid("h.l").blank_ranges() catch problem {
    expect "{problem}"
      == "the table is inconsistent: r0/c0 (high) is a better input than r0/c2 (low)"
    return
  }

  panic("the table is inconsistent")
}
