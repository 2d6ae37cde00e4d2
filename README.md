# monotone
A risk matrix or a rating grid should never get milder as its inputs get worse, but hand editing breaks that. This Stet package finds the places where a table does, and works out the cheapest way to repair it without touching the cells that you've locked. It can also hold cells to floors and ceilings, and suggest grades for blank cells.

## Checking and repairing a table
Add the package to your project with `stet add DIR tables/monotone`, where DIR is this folder.

A table has an *axis* for each input, such as likelihood and impact, and each of its cells has a *grade* or is blank. A *violation* is a pair of cells in which one has an input that's at least as good on every axis, and yet has the more severe grade. A *repair* changes grades until no violation is left, and each step from one grade to the next has a cost.

```stet
import tables/monotone { Axis, StepCost, Table }

fn main() {
  // Levels go from the best input to the worst, and grades from the mildest to the most severe.
  likelihood = Axis.ordered("likelihood", ["rare", "likely"])
  impact = Axis.ordered("impact", ["minor", "major", "severe"])
  grades: List<Text> = ["low", "medium", "high"]

  // The cells go row by row, and "" is a blank.
  cells: List<Text> = ["low", "high", "high", "", "medium", "high"]
  var table = Table.new([likelihood, impact], grades, cells, StepCost { up: 1, down: 3 })
  table.lock(table.cell_at(["likely", "major"]))

  for violation in table.violations() { Console.print(table.explain(violation)) }

  // This fails with an Obstacle if no repair exists, as when two locked cells contradict each other.
  repair = table.repair()
  for change in repair.changes {
    Console.print("{table.describe(change.cell)} becomes {grades[change.to]}")
  }

  Console.print("that costs {repair.cost}")
  for blank in repair.table.blank_ranges() {
    Console.print("{table.describe(blank.cell)}: {grades[blank.lowest]} to {grades[blank.highest]}")
  }
}
```
```text
rare/major (high) is a better input than likely/major (medium)
rare/major (high) becomes medium
that costs 3
likely/minor (blank): low to medium
```

The locked cell can't be raised, so the repair lowers the other one, and it leaves the blank for you to choose. It returns a new table, and yours stays as it was. demo/main.stet goes further, with an axis whose levels can't all be compared. Build it with `stet build demo/main.stet -o tmp/demo`, and run `tmp/demo`.

## What's proved
Stet's prover has shown that these hold for every table, whenever a call returns. A table is *consistent* if it has no violations and keeps to any floors and ceilings, which are described below.

- **Checking misses nothing.** You're told of every violation and every cell that breaks a bound, once each, and of nothing else.
- **A repaired table is consistent.** It keeps your locks, bounds and blanks, and moves grades only in the direction that you allow. The changes and the cost that it reports are the true ones.
- **A consistent table comes back untouched,** even if changes are free.
- **A repair is refused only if none exists.** You're then told of two demands that really conflict, which are two locked cells if any contradict each other.
- **A blank's range has just the grades that fit it.** A fill gives each unlocked blank the one that's nearest to your choice, changes nothing else, and leaves the table consistent. Both are refused just when the table is inconsistent.
- **An edit changes only what you asked for,** or nothing if it's refused. A locked cell keeps its grade until you unlock it.
- **Valid axes, tables, names and bounds are accepted** as you gave them, and the rest are refused.
- **A description names the right cells, grades and bounds.** A breach that you've kept never blames a cell that's now within its bounds.

That no cheaper repair exists is [checked on every call](#whats-checked-on-every-call). The exact claims are at the top of each function, and meaning.stet and axis.stet define their terms.

## What's only tested
- Each call finishes in good time, and doesn't panic. Only the edits and `cell_at` are proved not to panic, given numbers that are in range.
- A bad name or shape gets the right `InputError`, and a failure prints the right sentence around its description.
- The same pairs give equal axes, in any order and with any repeats.
- If several cells, demands or breaches could be named, the tests check which one is. They also check that `fill_blanks` names the same one as `blank_ranges`.

The tests compare small random tables with a model that tries every repair, and tables of up to 100 cells with a textbook minimum cut. The scripts in test/ time tables of up to a million cells.

## Floors and ceilings
Any cell can have a *floor*, which is the mildest grade allowed, and a *ceiling*, which is the most severe. A floor binds its own cell and every cell with a worse input, and a ceiling binds its own cell and every cell with a better input. A cell is in *breach* if its grade is outside a bound that binds it, or if those bounds leave it no grade at all.

```stet
import tables/monotone { Axis, Table }

fn main() {
  likelihood = Axis.ordered("likelihood", ["rare", "likely"])
  impact = Axis.ordered("impact", ["minor", "major", "fatal"])
  cells: List<Text> = ["low", "low", "medium", "low", "medium", "medium"]
  var table = Table.new([likelihood, impact], ["low", "medium", "high"], cells)

  // A fatal impact is at least high. The floor binds likely/fatal too, which is a worse input.
  table.set_floor(table.cell_at(["rare", "fatal"]), table.grade_named("high"))
  for breach in table.breaches() { Console.print(table.explain_breach(breach)) }

  // Never lower a rating.
  repair = table.repair(:raise_only)
  Console.print("raising {repair.changes.size} cells costs {repair.cost}")

  _ = table.repair(:lower_only) catch obstacle { Console.print("{obstacle}") }
}
```
```text
rare/fatal (medium) is below the floor high, set at rare/fatal
likely/fatal (medium) is below the floor high, set at rare/fatal
raising 2 cells costs 2
two demands contradict each other: rare/fatal (medium) is held at or above high by its floor, and at or below medium by the repair's direction
```

A *demand* is a graded cell's lock, a floor, a ceiling or the repair's direction. A repair fails with an `Obstacle` if one demand holds a cell at or above some grade, and another holds that cell, or one with a worse input, below it. The obstacle has the two cells as `violation.better` and `violation.worse`, which may be the same, and their demands as `at_least` and `at_most`.

You can keep a breach while you edit the table. Once its grade is mended, or a bound that it records is changed, `explain_breach` says that it's out of date. The cell may be in breach of another bound by then, so call `breaches` again. `explain_breach` is for a breach that came from this table, or from one with the same axes, and it takes any other at its word.

## Filling the blanks
`fill_blanks` turns a few agreed cells into a draft. Each blank gets the grade that you ask for if that's in its range, and otherwise the nearer end of its range. So the mildest grade gives the most lenient draft, and the most severe gives the most cautious. A locked blank stays blank, and isn't listed as filled.

```stet
import tables/monotone { Axis, Table }

fn main() {
  likelihood = Axis.ordered("likelihood", ["rare", "likely"])
  impact = Axis.ordered("impact", ["minor", "major", "fatal"])
  cells: List<Text> = ["", "medium", "", "", "", ""]
  var table = Table.new([likelihood, impact], ["low", "medium", "high"], cells)
  table.set_floor(table.cell_at(["likely", "fatal"]), table.grade_named("high"))

  // This fails if the table is inconsistent, so repair such a table first.
  draft = table.fill_blanks(table.grade_named("low"))
  for filled in draft.filled {
    Console.print("{table.describe(filled.cell)} becomes {table.grades[filled.grade]}")
  }

  Console.print("consistent: {draft.table.is_consistent()}")
}
```
```text
rare/minor (blank) becomes low
rare/fatal (blank) becomes medium
likely/minor (blank) becomes low
likely/major (blank) becomes medium
likely/fatal (blank) becomes high
consistent: true
```

## Calls
| Call | What it does |
|-|-|
| `Axis.ordered(name, levels)` | Makes an axis whose levels go from the best input to the worst. |
| `Axis.partly_ordered(name, levels, pairs)` | Makes one from `(better, worse)` pairs. Levels that no run of pairs connects don't limit each other. |
| `Table.new(axes, grades, cells, cost)` | Makes a table with any number of axes, of which the last changes fastest. A step up or down costs 1 unless you give a cost. |
| `cell_at(levels)`, `grade_named(name)` | Find the numbers by which the other calls know cells and grades. A number that's out of range panics, as with a list. |
| `set_grade`, `set_cost`, `lock`, `unlock` | Edit one cell. Each cell has its own cost for a step up and for a step down, from 0 to 4,294,967,295. |
| `set_floor`, `set_ceiling` | Set one cell's bound, or clear it with `none`. Read it from `cells[cell].floor` or `.ceiling`. A floor above the same cell's ceiling is refused, so to raise both, set the ceiling first. |
| `levels_of`, `grade_name`, `describe`, `explain`, `explain_breach` | Turn a cell, a violation or a breach back into names. |
| `is_consistent()` | Says whether the table has no violations and no breaches. |
| `violations()` | Lists every violation, whether or not its cells are neighbors. |
| `breaches()` | Lists the cells in breach, each with the strictest floor and ceiling that bind it, if any, and a cell that sets each. |
| `repair(direction)` | Returns the cheapest consistent `table`, its `changes` and their `cost`. The direction is `:either_way` unless you give `:raise_only` or `:lower_only`. Of several cheapest repairs, it picks the fewest steps, and then the most severe grades. |
| `blank_ranges()` | Gives each blank's lowest and highest grade, supposing that the other blanks stay blank, so ask again after you fill one. It fails with `Inconsistent` if the table has a violation, or else with `InBreach` and the first breach. |
| `fill_blanks(wanted)` | Returns a new `table` and the cells that it `filled`. It fails as `blank_ranges` does. |

A call that's given a bad name, shape or bound fails with an `InputError`. NOTES.md has the finer rules.

## What's checked on every call
- **No repair is cheaper,** and a tie is broken as the table above says. That's proved to follow if the minimum cuts are right. The solver that finds them isn't proved, so a proved check tests each cut and panics on a wrong one. The other promises about `repair` and `violations` rely on that check too, so a bug in the solver would stop the call, and couldn't give you a wrong answer.
- **If your pairs are refused for going in a circle, the circle is really there.** Stet's `graph` library finds it, and a proved check panics on a false one. The proof that every circle is refused takes that library's claims as given.

## Speed and limits
These are typical times for a repair, which bench/main.stet measures. A million cells need about half a gigabyte.

| Table | A few typos, or small slips all over | All random, 5 grades | All random, 1,000 grades |
|-|-|-|-|
| 300 × 300 | 0.1 s | 0.2 s | 2 s |
| 1,000 × 1,000 | under 3 s | under 10 s | about a minute |

A long, narrow table, or one with more axes, takes up to a few times as long. Bounds, wide hierarchies and pairs that follow from the others add little, and a few typos stay quick even if one way of changing a grade is far cheaper than the other. `violations` usually takes no longer than a repair, plus a second for each million that it lists. Listing breaches and filling blanks take under 0.1 s at 300 × 300.

These inputs are slow:
- **A large table that's badly scrambled, with many grades,** as above. Many typos under lopsided costs have the same effect: 1,000 typos in a million cells, at 1 up and 1,000 down, take about 10 s.
- **Listing very many violations.** There's no limit on them, so a large, badly scrambled table can use up the machine's memory. A random 100 × 100 table has ten million. For a large one, look at the repair's changes instead.
- **Listing violations along an axis of hundreds of thousands of levels,** if many cells are out of line and each reaches far, across blanks or through one very busy level. At worst it takes a few passes over the axis for each 64 such cells. One axis of a million levels with 1% of them graded can take up to 9 s.
- **A partly ordered axis that's made of long strands with pairs across them.** 250,000 such levels, graded upside down with 1,000 grades, take over 10 s to repair. If it's really a grid, give it as two axes.
- **Very many pairs that don't follow from the others,** since each is repeated for every level of the other axes. If both axes of a 300 × 300 table put each of 150 levels before each of the other 150, a repair takes 5 s and a gigabyte. A pair that does follow may count among these, if its axis has many thousands of levels and only a long run of other pairs implies it.
- **Naming cells on axes that list every possible pair.** `breaches`, and a call that fails with an obstacle or an inconsistency, still look at each pair that you gave. That takes about 0.15 s at 300 × 300, and up to 5 s at 1,000 × 1,000.
- **`grade_named` with very many grades,** since it looks through them in turn.
