test "an ordered axis finds its levels by name" {
  impact = Axis.ordered("impact", ["minor", "major"])
  expect impact.position_of("major") == 1
  expect impact.position_of("Major") fails :unknown_level("impact", "Major")
}

test "an axis needs levels, each with its own name" {
  expect Axis.ordered("impact", []) fails :no_levels("impact")
  expect Axis.ordered("impact", ["a", "b", "a"]) fails :repeated_level("impact", "a")
  expect Axis.partly_ordered("site", [], []) fails :no_levels("site")
  expect Axis.partly_ordered("site", ["a", "a"], []) fails :repeated_level("site", "a")
}

test "a partly ordered axis keeps its levels as listed, and puts its links best first" {
  site = Axis.partly_ordered("site", ["rig", "office", "lab"], [("lab", "rig"), ("office", "lab")])
  expect site.levels == ["rig", "office", "lab"]
  expect site.as_given.links == [Link { better: 1, worse: 2 }, Link { better: 2, worse: 0 }]
}

test "a pair has to name two of the axis's levels" {
  pair: (Text, Text) = each(("lab", "moon"), ("moon", "lab"))
  expect Axis.partly_ordered("site", ["lab"], [pair]) fails :unknown_level("site", "moon")
}

test "an order can't go in a circle" {
  expect Axis.partly_ordered(
    "site",
    ["a", "b", "c"],
    [("a", "b"), ("b", "c"), ("c", "b")],
  ) fails :circular_order("site", ["b", "c"])
}

expect Axis.partly_ordered("site", ["a"], [("a", "a")]).as_given.links == []

test "repeating a pair changes nothing" {
  once = Axis.partly_ordered("site", ["lab", "rig"], [("lab", "rig")])
  expect Axis.partly_ordered("site", ["lab", "rig"], [("lab", "rig"), ("lab", "rig")]) == once
}

type Level = Size where it < 5

test "pairs are refused just when they go in a circle, which is named" (picks: [(Level, Level)]) {
  levels: List<Text> = ["a", "b", "c", "d", "e"]

  // Each longer run of the pairs is tried, so that most inputs have cases with no circle too.
  var pairs = List<(Text, Text)>(), leads = List.filled(5, List.filled(5, false))
  var has_circle = false
  for (better, worse) in picks {
    pairs.push((levels[better], levels[worse]))
    if better != worse {
      has_circle = has_circle or leads[worse][better]
      for a in 0..5 {
        for b in 0..5 {
          if (a == better or leads[a][better]) and (b == worse or leads[worse][b]) {
            leads[a][b] = true
          }
        }
      }
    }

    _ = Axis.partly_ordered("site", levels, pairs) catch problem {
      :circular_order("site", circle) = problem else panic("only a circle can be wrong here")
      expect has_circle and circle.size > 1
      expect every at, level in circle { pairs.has((level, circle[(at + 1) % circle.size])) }
      return
    }

    expect not has_circle
  }
}

test "an axis depends just on which different levels are paired" (picks: [(Level, Level)]) {
  // The order isn't that of the list, and no pair goes against it.
  levels: List<Text> = ["c", "e", "a", "d", "b"]
  given: List<(Text, Text)> =
    picks.map(((a, b)) => (min(levels[a], levels[b]), max(levels[a], levels[b])))
  tidied = Set.of(given).keys().filter(((better, worse)) => better != worse).sorted()
  expect Axis.partly_ordered("site", levels, given) == Axis.partly_ordered("site", levels, tidied)
}

test "a circle's check refuses a false one" {
  edges = graph.Graph.of_lists([[1], [2], [0, 1]])
  expect goes_around(edges, [0, 1, 2]) and goes_around(edges, [2, 1])
  expect not goes_around(edges, []) and not goes_around(edges, [0, 1])
  expect not goes_around(edges, [0, 2, 1])
}
