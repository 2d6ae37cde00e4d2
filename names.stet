// Looks up levels and grades by name.

// Maps each name to its position. If a name is repeated, the last position wins.
pub fn positions_of(names: [Text]) -> Map<Text, Size> {
  claim every name, position in result { position < names.size and names[position] == name }

  var positions = Map<Text, Size>()
  for position, name in names { positions[name] = position }
  positions
}

pub fn first_repeat(names: [Text]) -> Text? {
  claim if result is none {
    every a in 0..names.size {
      every b in 0..a { names[a] != names[b] }
    }
  }

  var seen = Set<Str>()
  for name in names {
    if not seen.add(name) { return name }
  }

  none
}
