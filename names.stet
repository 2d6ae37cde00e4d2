// Looks up levels and grades by name.

// Maps each name to its position. If a name is repeated, the last position wins.
pub fn positions_of(names: [Text]) -> Map<Text, Size> {
  claim every name, position in result { position < names.size and names[position] == name }
  claim every name in names { result.has(name) }

  var positions = Map<Text, Size>()
  for position, name in names { positions[name] = position }
  positions
}

pub fn first_repeat(names: [Text]) -> Text? {
  claim (result is none) == are_distinct(names)

  var seen = Set<Str>()
  for name in names {
    if not seen.add(name) { return name }
  }

  none
}

pub spec fn are_distinct(names: [Text]) -> Bool {
  every a in 0..names.size {
    every b in 0..a { names[a] != names[b] }
  }
}
