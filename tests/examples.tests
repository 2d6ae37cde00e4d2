// Small tables for the tests to share.
import monotone { Axis, StepCost, Table }

pub const low: Size = 0
pub const medium: Size = 1
pub const high: Size = 2

// The letters l, m and h are the grades low, medium and high. A dot is a blank, a capital is
// locked, and a slash ends a row. The rows are named r0, r1 and so on, and the columns c0, c1.
pub fn grid(picture: Str, cost: StepCost = StepCost {}) -> Table {
  rows = picture.split('/').list()
  axes = [numbered_axis("r", rows.size), numbered_axis("c", rows[0].size)]
  drawn(axes, picture, cost)
}

// One axis, whose levels are a, b, c and so on.
pub fn row(picture: Str) -> Table {
  drawn(
    [Axis.ordered("level", List.filled_by(picture.size, at => "{Char(u8('a' + at))}"))],
    picture,
  )
}

pub fn drawn(axes: [Axis], picture: Str, cost: StepCost = StepCost {}) -> Table {
  letters = picture.replace("/", "").char_list()
  var table = Table.new(
    axes,
    ["low", "medium", "high"],
    letters.map(letter => grade_for(letter.lower_ascii())),
    cost,
  )

  for cell, letter in letters {
    if letter != letter.lower_ascii() { table.lock(cell) }
  }

  table
}

fn grade_for(letter: Char) -> Text {
  match letter {
    'l' => "low"
    'm' => "medium"
    'h' => "high"
    '.' => ""
    else => panic("a picture has only l, m, h and dots")
  }
}

pub fn numbered(prefix: Str, count: Size) -> List<Text> {
  List.filled_by(count, number => "{prefix}{number}")
}

pub fn numbered_axis(name: Str, count: Size) -> Axis { Axis.ordered(name, numbered(name, count)) }

// Its rows are rare and likely, and its columns are minor, major and fatal.
pub fn risk_matrix(picture: Str) -> Table {
  likelihood = Axis.ordered("likelihood", ["rare", "likely"])
  drawn([likelihood, Axis.ordered("impact", ["minor", "major", "fatal"])], picture)
}

// Its levels are base, fire and flood, and base is better than each of the other two.
pub fn hazards(picture: Str) -> Table {
  pairs: List<(Text, Text)> = [("base", "fire"), ("base", "flood")]
  drawn([Axis.partly_ordered("hazard", ["base", "fire", "flood"], pairs)], picture)
}
