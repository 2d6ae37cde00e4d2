// Checks that a repair stays quick on wide hierarchies, where all flow passes through a busy level.
import monotone { StepCost, Table }
import random
import ./support/large_tables { is_quick, numbered_axis, paired_axis }

// Each of these makes about 120,000 levels on one side of the root.
const fan_lists: List<List<Size>> = [
  [120_000],
  [60_000, 1],
  [30_000, 3],
  [12_000, 1, 1, 2, 1, 2],
  [2, 30_000, 1],
  [350, 350],
]

// Level 0 is the root. The levels after it have positive heights, and those before it negative
// ones.
type Hierarchy { heights: List<Int> = [0], pairs: List<(Int, Int)> = [] }

// Gives the root `fans[0]` branches, each of those `fans[1]`, and so on. `step` is 1 for branches
// that get worse, and -1 for those that get better.
fn Hierarchy.grow(edit self, fans: [Size], step: Int) {
  var parents: List<Int> = [0]
  for fan in fans {
    first = @heights.size
    for parent in parents {
      for _ in 0..fan {
        level = @heights.size
        @heights.push(@heights[parent] + step)
        @pairs.push(if step > 0 { (parent, level) } else { (level, parent) })
      }
    }

    parents = List.filled_by(@heights.size - first, at => first + at)
  }
}

// The levels after the root are low, and the rest are high.
fn Hierarchy.upside_down_table(self) -> Table {
  cells: List<Text> = @heights.map(height => if height > 0 { "low" } else { "high" })
  Table.new([paired_axis(@heights.size, @pairs)], ["low", "high"], cells)
}

fn main() -> u8 {
  var results: List<Bool> = [repairs_under_costly_root(), repairs_at_equal_costs()]
  var rng = random.new(1)
  for before in fan_lists {
    for after in fan_lists {
      var hierarchy = Hierarchy {}
      hierarchy.grow(before, step: -1)
      hierarchy.grow(after, step: 1)
      results.push(repairs_scrambled(edit rng, hierarchy, "{before} before and {after} after"))
    }
  }

  if results.has(false) { 1 } else { 0 }
}

fn repairs_under_costly_root() -> Bool {
  var hierarchy = Hierarchy {}
  hierarchy.grow([125_000, 1], step: 1)
  var table = hierarchy.upside_down_table()
  table.set_cost(0, StepCost { up: 1, down: 1_000_000 })
  raises_low_cells("repairing under a costly root", table, 250_000)
}

fn repairs_at_equal_costs() -> Bool {
  var hierarchy = Hierarchy {}
  for step in [1, -1] { hierarchy.grow([62_500, 1], step) }
  raises_low_cells("repairing at equal costs", hierarchy.upside_down_table(), 125_000)
}

fn raises_low_cells(what: Str, table: Table, count: Size) -> Bool {
  is_quick(what, () => {
    repair = table.repair()
    if repair.changes.size != count or repair.cost != count { panic("expected {count} steps") }
    if repair.changes.any(change => change.to != 1) { panic("expected only raises") }
  })
}

// Each table has its own share of cells that are graded upside down, and its own cost for the root,
// which may outweigh none, some or all of the others. Some have a second axis.
fn repairs_scrambled(edit rng: random.Rng, hierarchy: Hierarchy, name: Str) -> Bool {
  (width, wrong_percent) = (1 + rng.below(2), [50, 90, 100][rng.below(3)])
  root_cost = [u32(1), 40_000, 1_000_000][rng.below(3)]
  cells: List<Text> = hierarchy.heights.flat_map(height => List.filled_by(width, _ => {
    if (height > 0) == (rng.below(100) < wrong_percent) { Text("low") } else { "high" }
  }))

  axes = [paired_axis(hierarchy.heights.size, hierarchy.pairs), numbered_axis(width)]
  var table = Table.new(axes, ["low", "high"], cells)
  table.set_cost(0, StepCost { up: root_cost, down: root_cost })
  is_quick("repairing {name}, {wrong_percent}% wrong, with a root that costs {root_cost}", () => {
    if not table.repair().table.is_consistent() { panic("expected a consistent table") }
  })
}
