test "an ordered axis finds its levels by name" {
  impact = Axis.ordered("impact", ["minor", "major"])
  expect impact.position_of("major") == 1
  expect impact.position_of("Major") fails :unknown_level("impact", "Major")
}

test "an axis needs levels, each with its own name" {
  expect Axis.ordered("impact", []) fails :no_levels("impact")
  expect Axis.ordered("impact", ["a", "b", "a"]) fails :repeated_level("impact", "a")
  expect Axis.partly_ordered("site", [], []) fails :no_levels("site")
  expect Axis.partly_ordered("site", ["a", "a"], []) fails :repeated_level("site", "a")
}

test "a partly ordered axis keeps its levels as listed, and puts its links best first" {
  site = Axis.partly_ordered("site", ["rig", "office", "lab"], [("lab", "rig"), ("office", "lab")])
  expect site.levels == ["rig", "office", "lab"]
  expect site.order.links == [Link { better: 1, worse: 2 }, Link { better: 2, worse: 0 }]
}

test "a pair has to name two of the axis's levels" {
  pair: (Text, Text) = each(("lab", "moon"), ("moon", "lab"))
  expect Axis.partly_ordered("site", ["lab"], [pair]) fails :unknown_level("site", "moon")
}

test "an order can't go in a circle" {
  expect Axis.partly_ordered(
    "site",
    ["a", "b", "c"],
    [("a", "b"), ("b", "c"), ("c", "b")],
  ) fails :circular_order("site", ["b", "c"])
}

expect Axis.partly_ordered("site", ["a"], [("a", "a")]).order.links == []
