# monotone
A risk matrix or a rating grid should never get milder as its inputs get worse, but hand editing breaks that. This Stet package lists the places where a table does, computes the cheapest repair by minimum cuts without touching locked cells or breaking your floors and ceilings, says which grades would fit each blank cell, and fills the blanks in one go.

## Using it
Add it to your project with `stet add DIR tables/monotone`, where DIR is this folder.

```stet
import tables/monotone { Axis, StepCost, Table }

fn main() {
  // Levels go from the best input to the worst, and grades from the mildest to the most severe.
  likelihood = Axis.ordered("likelihood", ["rare", "likely"])
  impact = Axis.ordered("impact", ["minor", "major", "severe"])
  grades: List<Text> = ["low", "medium", "high"]

  // The cells go row by row, and "" is a blank.
  cells: List<Text> = ["low", "high", "high", "", "medium", "high"]
  var table = Table.new([likelihood, impact], grades, cells, StepCost { up: 1, down: 3 })
  table.lock(table.cell_at(["likely", "major"]))

  for violation in table.violations() { Console.print(table.explain(violation)) }

  // This fails with an Obstacle if no repair exists, as when two locked cells contradict each other.
  repair = table.repair()
  for change in repair.changes {
    Console.print("{table.describe(change.cell)} becomes {grades[change.to]}")
  }

  Console.print("that costs {repair.cost}")
  for blank in repair.table.blank_ranges() {
    Console.print("{table.describe(blank.cell)}: {grades[blank.lowest]} to {grades[blank.highest]}")
  }
}
```
```text
rare/major (high) is a better input than likely/major (medium)
rare/major (high) becomes medium
that costs 3
likely/minor (blank): low to medium
```

demo/main.stet goes further, with a partly ordered axis and an obstacle. Build it with `stet build demo/main.stet -o tmp/demo`, and run `tmp/demo`.

### Bounds
Any cell can have a *floor*, which is the mildest grade allowed, and a *ceiling*, which is the most severe. A floor binds its own cell and every cell with a worse input, and a ceiling binds its own cell and every cell with a better input. A cell is in *breach* if its grade is outside a bound that binds it, or if those bounds leave it no grade at all.

```stet
import tables/monotone { Axis, Table }

fn main() {
  likelihood = Axis.ordered("likelihood", ["rare", "likely"])
  impact = Axis.ordered("impact", ["minor", "major", "fatal"])
  cells: List<Text> = ["low", "low", "medium", "low", "medium", "medium"]
  var table = Table.new([likelihood, impact], ["low", "medium", "high"], cells)

  // A fatal impact is at least high. The floor binds likely/fatal too, which is a worse input.
  table.set_floor(table.cell_at(["rare", "fatal"]), table.grade_named("high"))
  for breach in table.breaches() { Console.print(table.explain_breach(breach)) }

  // Never lower a rating.
  repair = table.repair(:raise_only)
  Console.print("raising {repair.changes.size} cells costs {repair.cost}")

  _ = table.repair(:lower_only) catch obstacle { Console.print("{obstacle}") }
}
```
```text
rare/fatal (medium) is below the floor high, set at rare/fatal
likely/fatal (medium) is below the floor high, set at rare/fatal
raising 2 cells costs 2
two demands contradict each other: rare/fatal (medium) is held at or above high by its floor, and at or below medium by the repair's direction
```

You can keep a breach while you edit the table. Once its grade is mended, or a bound that it records is changed, its sentence is "the breach at rare/fatal (high) is out of date", with the cell's present grade. The cell may be in breach of another bound by then, so call `breaches` again. `explain_breach` is for a breach that came from this table, or from one with the same axes, and it takes any other at its word.

A *demand* is a graded cell's lock, a floor, a ceiling or the repair's direction. A repair is refused if one demand holds a cell at or above some grade, and another holds that cell, or one with a worse input, below it. The `Obstacle` has the two cells as `violation.better` and `violation.worse`, which may be the same, and the `kind` and `grade` of their demands as `at_least` and `at_most`. If two locked cells contradict each other, it's such a pair.

### Filling the blanks
`fill_blanks` turns a few agreed cells and a policy into a draft. Each blank gets the grade that you ask for if that's in its range, and otherwise the nearer end of its range. So the mildest grade gives the most lenient draft, and the most severe gives the most cautious.

```stet
import tables/monotone { Axis, Table }

fn main() {
  likelihood = Axis.ordered("likelihood", ["rare", "likely"])
  impact = Axis.ordered("impact", ["minor", "major", "fatal"])
  cells: List<Text> = ["", "medium", "", "", "", ""]
  var table = Table.new([likelihood, impact], ["low", "medium", "high"], cells)
  table.set_floor(table.cell_at(["likely", "fatal"]), table.grade_named("high"))

  // This fails if the table is inconsistent, so repair such a table first.
  draft = table.fill_blanks(table.grade_named("low"))
  for filled in draft.filled {
    Console.print("{table.describe(filled.cell)} becomes {table.grades[filled.grade]}")
  }

  Console.print("consistent: {draft.table.is_consistent()}")
}
```
```text
rare/minor (blank) becomes low
rare/fatal (blank) becomes medium
likely/minor (blank) becomes low
likely/major (blank) becomes medium
likely/fatal (blank) becomes high
consistent: true
```

A locked cell never changes, so a locked blank stays blank and isn't listed. To have it filled, unlock it first.

### Calls
| Call | What it does |
|-|-|
| `Axis.ordered(name, levels)` | Makes an axis on which any two levels can be compared. |
| `Axis.partly_ordered(name, levels, pairs)` | Makes one from `(better, worse)` pairs. Levels that no run of pairs connects don't limit each other. |
| `Table.new(axes, grades, cells, cost)` | Makes a table with any number of axes, of which the last changes fastest. A step costs 1 unless you give a cost. |
| `cell_at(levels)`, `grade_named(name)` | Find the numbers by which the other calls know cells and grades. A number that's out of range panics there, as with a list. |
| `set_grade`, `set_cost`, `lock`, `unlock` | Edit one cell. Each cell has its own cost for a step up and for a step down, from 0 to 4,294,967,295. |
| `set_floor`, `set_ceiling` | Set one cell's bound, or clear it with `none`. Read it from `cells[cell].floor` or `.ceiling`. A floor above the same cell's ceiling is refused, so to raise both, set the ceiling first. |
| `levels_of`, `grade_name`, `describe`, `explain`, `explain_breach` | Turn a cell, a violation or a breach back into names. |
| `is_consistent()` | Says whether the table has no violations and no breaches. |
| `violations()` | Lists each pair of cells, neighbors or not, in which one is at least as good on every axis and yet has a more severe grade. |
| `breaches()` | Lists each cell that's in breach, in order, with the strictest floor and ceiling that bind it, if any, and a cell that sets each. |
| `repair(direction)` | Returns the cheapest consistent table, its changes and their cost, or fails with an `Obstacle`. The direction is `:either_way` unless you give `:raise_only` or `:lower_only`. Blanks stay blank. Of several cheapest repairs, it picks the fewest steps, and then the most severe grades. |
| `blank_ranges()` | Gives each blank's lowest and highest grade, supposing that the other blanks stay blank, so ask again after you fill one, or use `fill_blanks`. It fails with `Inconsistent` if the table has a violation, or else with `InBreach` if it has a breach, so repair it first. |
| `fill_blanks(wanted)` | Returns a `Draft`: a new `table` in which each unlocked blank has the grade in its range that's nearest to `wanted`, and the cells that it `filled`, in order, each with its `grade`. It fails as `blank_ranges` does. |

A call that's given a bad name, shape or bound fails with an `InputError`.

## What's proved
These hold for every table. They don't promise that a call is quick, or that it finishes without a panic. meaning.stet and axis.stet define their terms.
- `violations` lists every violation once, and nothing else.
- `breaches` lists every cell in breach once, in order, and no other. Each has the strictest floor and ceiling that bind it, and cells that set them.
- `is_consistent` is true just when there are no violations and no breaches.
- A repaired table is consistent, and no grade in it has moved against the direction that you asked for. Its bounds, locked cells and blanks are as they were.
- `repair` fails just when two demands conflict. It then gives two that do, and no repair exists. If two locked cells contradict each other, it gives such a pair.
- A repair lists just the cells that it changed, and reports their true cost. For the rule that no repair is cheaper, see the next section.
- Repairing a consistent table leaves it untouched, in any direction and even if changes are free.
- In a consistent table every blank gets a range, with each grade that keeps it consistent and no other, while the other blanks stay blank. No range is empty, so a repair leaves each blank a grade that fits. In any other table `blank_ranges` fails, with a violation if there is one and otherwise with a breach.
- A filled table is consistent. Each unlocked blank has the nearest grade to the wanted one, of those that fit it in the table that you gave, and nothing else differs. The list has every cell that was filled once, in order, with its grade, and no other cell. A consistent table with nothing to fill comes back untouched.
- `fill_blanks` fails just when the table is inconsistent, with a violation if there is one and otherwise with a breach.
- `lock`, `unlock`, `set_grade`, `set_cost`, `set_floor` and `set_ceiling` change just what you asked for, in just that cell. `set_grade` refuses just when it would change a locked cell, and then changes nothing. No call but `unlock` takes a lock off, and none changes a locked cell's grade.
- A new table has no bounds, and only `set_floor` and `set_ceiling` change one. They refuse just when the cell's floor would be above its ceiling, and then change nothing.
- An axis has just the levels and the order that you gave, and a new table has just your axes, grades, cells and cost. `cell_at` and `grade_named` find the cell and the grade that you named.
- `Axis.ordered`, `Table.new`, `cell_at` and `grade_named` accept all valid input, and refuse the rest. `Axis.partly_ordered` refuses bad names and every circle, and refuses good names only for a circle.
- `levels_of` and `grade_name` give a cell's own levels and grade. `describe` and `explain` show those names, with the better cell first.
- The description of an obstacle, an inconsistent table or a refused edit names the right cells. An obstacle's also gives the kind and grade of each demand, unless both are locks.
- `explain_breach` names the cell, the bounds at fault and where they're set, if the breach's bounds are all still set and still rule out the cell's grade, or every grade for a blank. Otherwise it says that the breach is out of date. So a breach that you got from this table, however long ago, never blames a cell that's within its bounds.

The six edits and `cell_at` are also proved not to panic, given numbers that are in range. The proof that every circle is refused takes the claims of Stet's `graph` library as given.

## What's checked on every call
- Of the repairs that keep the locks, the bounds and the direction, none is cheaper, none that's as cheap takes fewer steps, and none that ties on both has a more severe grade in any cell. That's proved to follow if each cut is the largest minimum one. The flow solver in core/flow.stet and core/spread.stet isn't proved, so a proved check tests each of its cuts, and panics on a wrong one. The rules above on `repair` and `violations` rely on that check too, so a bug in the solver would stop the call, and couldn't break them.
- A circle that's reported is really in your pairs. The library that finds it doesn't claim that, so a proved check tests it, and panics on a false one. The rule above on `Axis.partly_ordered` relies on that.

## What's only tested
- That each call finishes, how long it takes, and that the other calls don't panic.
- Which `InputError` a bad name or shape gets, and the names in it.
- That the same pairs give equal axes, in any order and with any repeats.
- Which of several equally strict cells a breach or a failure names, which of a cell's demands an obstacle names, and that `InBreach` has the first breach.
- That `fill_blanks` fails with the same violation or breach as `blank_ranges`.
- The sentence that a failure prints around its names or its description.

The tests compare random tables of up to 9 cells with a model that tries every repair, and those of up to 100 with a textbook minimum cut, grade for grade and at costs up to the largest. Tables with bounds get both comparisons in each direction, up to 60 cells. Fills are compared with a model that tries every grade in each blank, up to 12 cells. The tests run random edits, repairs and fills beside a plain list, and explain kept breaches after random edits, and test/check_large_answers.stet runs tables of 250,000 cells. test/time_damaged_shapes.stet limits the time that `repair` and `violations` take on large tables of many shapes, and test/time_bounded_repairs.stet does so for a 300 × 300 table with bounds on every cell. test/time_fills.stet gives the filling of a nearly blank one a second. The other scripts in test/ give each call 10 s, on tables that are nearly blank, have lopsided costs, have wide hierarchies or list pairs that follow from the others.

## Speed
A repair takes one cut for each doubling of the number of grades. bench/main.stet measures times like these, and a million cells need about half a gigabyte.

| Table | A few typos, or small slips all over | All random, 5 grades | All random, 1,000 grades |
|-|-|-|-|
| 300 × 300 | 0.1 s | 0.2 s | 2 s |
| 1,000 × 1,000 | under 3 s | under 10 s | about a minute |

The times for a few typos hold even if one way of changing a grade is free or far cheaper than the other. A long, narrow table, or one with more axes, takes up to a few times as long as a square one. A wide hierarchy of 250,000 levels takes under a second with a few grades. Pairs that follow from the others add next to nothing to a repair's time or memory.

A repair with bounds takes about as long as one without, or less. Bounding every cell of a 300 × 300 table and listing its breaches takes under 0.1 s, and `explain_breach` takes no longer in a large table than in a small one.

Filling a nearly blank 300 × 300 table takes about 0.02 s, and a 1,000 × 1,000 one about 0.2 s.

`violations` usually takes at most as long as a repair, and then up to a second for each million that it lists. A 1,000 × 1,000 table with up to 1% of its cells graded takes a second or less in all.

### What's still slow
- **A large table that's badly scrambled, with many grades,** as above. Many typos under lopsided costs have the same effect: 1,000 typos in a million cells, at 1 up and 1,000 down, take about 10 s.
- **Listing very many violations.** A badly scrambled table has a quadratic number, and all of them are held in memory: a random 100 × 100 table has ten million. So for a large one, look at the repair's changes instead.
- **Listing violations along an axis of hundreds of thousands of levels,** if many cells are out of line and each reaches far, across blanks or through one very busy level. At worst it takes a few passes over the axis for each 64 such cells. One axis of a million levels with 1% of them graded takes 2 to 9 s.
- **A partly ordered axis that's made of long strands with pairs across them.** 250,000 such levels, graded upside down with 1,000 grades, take over 10 s to repair. If it's really a grid, give it as two axes.
- **Very many pairs that don't follow from the others,** since each is repeated for every level of the other axes. If both axes of a 300 × 300 table put each of 150 levels before each of the other 150, a repair takes 5 s and a gigabyte. A pair that does follow may count among these, if its axis has many thousands of levels and only a long run of other pairs implies it.
- **Naming cells on axes that list every possible pair.** `breaches`, and a call that fails with an obstacle or an inconsistency, still look at each pair that you gave. That takes about 0.15 s at 300 × 300, and up to 5 s at 1,000 × 1,000.
- **`grade_named` with very many grades,** since it looks through them in turn.
