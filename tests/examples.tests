// Small tables for the tests to share.
import monotone { Axis, StepCost, Table }

// The letters l, m and h are the grades low, medium and high. A dot is a blank, a capital is
// locked, and a slash ends a row. The rows are named r0, r1 and so on, and the columns c0, c1.
pub fn grid(picture: Str, cost: StepCost = StepCost {}) -> Table {
  rows = picture.split('/').list()
  letters = picture.replace("/", "").char_list()
  var table = Table.new(
    [numbered_axis("r", rows.size), numbered_axis("c", rows[0].size)],
    ["low", "medium", "high"],
    letters.map(letter => grade_for(letter.lower_ascii())),
    cost,
  )

  for cell, letter in letters {
    if letter != letter.lower_ascii() { table.lock(cell) }
  }

  table
}

fn grade_for(letter: Char) -> Text {
  match letter {
    'l' => "low"
    'm' => "medium"
    'h' => "high"
    '.' => ""
    else => panic("a picture has only l, m, h and dots")
  }
}

pub fn numbered(prefix: Str, count: Size) -> List<Text> {
  List.filled_by(count, number => "{prefix}{number}")
}

pub fn numbered_axis(name: Str, count: Size) -> Axis { Axis.ordered(name, numbered(name, count)) }
