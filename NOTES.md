# Notes

## Rules that must always hold
1. Every pair of cells in which the better input has the worse grade is listed, and no other pair is.
2. A repaired table has no violations. It keeps every floor and ceiling and the direction that I asked for, and leaves each blank a grade that fits.
3. No cheaper such repair exists under my costs.
4. My locked cells never change.
5. A repair is refused only when none exists, and then I'm told two demands that really conflict. If two locked cells contradict each other, I'm told two that do.
6. A consistent table, which is one with no violations and no breaches, comes back untouched.
7. A blank cell's range has every grade that keeps the table consistent, and no other.
8. An edit changes only what I asked for. Only `unlock` takes a lock off, and only `set_floor` and `set_ceiling` change a bound.
9. Valid axes, tables, names and bounds are always accepted.
10. The names that I'm shown are those of the cells in question.
11. Every cell in breach is listed, and no other.
12. A filled table is consistent.
13. Each grade that's filled in is the nearest one that fits to the grade that I asked for, going by the ranges of the table as I gave it.
14. A fill lists every cell that it filled, and no other.
15. A fill gives a grade to every blank that isn't locked, and changes nothing else.
16. A breach's sentence is true of the table as it is now, however long I've kept the breach.

## Other rules
- Each cell has a cost for a step up and one for a step down, both 1 unless the caller says otherwise.
- Of several cheapest repairs, the one with the fewest steps is taken, and among those the one with the most severe grades, since understating a risk is usually the worse mistake.
- A repair leaves blanks blank, and the caller picks from their ranges or fills them in one go.
- An inconsistent table has no ranges. Asking for them fails with a violation if there is one, and otherwise with the first breach. A fill fails in the same way, even if there's nothing to fill.
- Each range supposes that the other blanks stay blank. In the row low, blank, blank, high, both blanks get low to high, but picking high and then low makes a violation.
- A description shows names as they were given, with "/" between levels and no quoting. So the cells ("x/y", "z") and ("x", "y/z") read alike, and a grade named "blank" reads like a blank cell. `levels_of` and `grade_name` always tell them apart.
- `violations` has no limit, so a large, badly scrambled table can use up the machine's memory.
- Names are compared exactly, so case and spaces matter. An axis's levels have to differ, and so do a table's grades. An axis needs a level, and a table needs a grade. A grade's name can't be empty.
- Pairs that go in a circle are refused, with the circle's levels. Pairing a level with itself, repeating a pair or listing the pairs in another order is accepted and changes nothing. A pair that already follows from the others changes no violation, repair or range, but `==` tells the two axes apart, and it can change which of several equally strict cells a breach or a failure names.
- A table with no axes has one cell.
- `set_grade` refuses to change a locked cell until it's unlocked. A blank can be locked too, which keeps it blank, even in a fill. It still gets a range, and its lock is never an obstacle, though its bounds can be.
- Violations are sorted by their better cell and then their worse one, and locks don't hide them. Changes, breaches, blank ranges and filled cells are in the order of their cells.
- Any cell can have a floor and a ceiling, even a blank or locked one. A floor binds its own cell and every worse input, and a ceiling binds its own cell and every better input. Only a floor above the same cell's ceiling is refused. A grade that breaks a bound is accepted.
- A cell is in breach if its grade is outside a bound that binds it, or if those bounds leave it no grade. A floor at the mildest grade, or a ceiling at the most severe, is still reported with a breach if it's the strictest.
- A breach's sentence names both bounds if they leave no grade, and otherwise the one that the grade breaks. It says that the breach is out of date, with the cell's present grade, unless each bound that the breach records is set at the same cell and grade, even one that isn't at fault, and those bounds still put the cell in breach.
- A direction limits just the graded cells, and adds no bounds to the repaired table.
- A demand is a graded cell's lock, a floor, a ceiling or the direction. If several pairs of demands conflict, the obstacle is one of them, so removing it may show another. Unless it's two locks, it names the strictest of each cell's demands, and of equally strict ones a lock comes first, then a bound, and then the direction.
