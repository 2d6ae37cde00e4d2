# Notes

## Rules that must always hold
1. I'm told of every violation and every cell in breach, and of nothing else.
2. A repaired table has no violations, keeps every floor and ceiling and the direction that I asked for, and leaves each blank a grade that fits. No cheaper such repair exists under my costs.
3. A repair is refused only when none exists, and then I'm told two demands that really conflict. If two locked cells contradict each other, I'm told two that do.
4. A consistent table, which is one with no violations and no breaches, comes back untouched.
5. A blank cell's range has every grade that keeps the table consistent, and no other.
6. A fill leaves the table consistent. It gives each unlocked blank the grade that's nearest to the one I asked for, of those that fit it in the table as I gave it. It lists just those cells, and changes nothing else.
7. My locked cells never change, and an edit changes only what I asked for. Only `unlock` takes a lock off, and only `set_floor` and `set_ceiling` change a bound.
8. Valid axes, tables, names and bounds are always accepted.
9. The names that I'm shown are those of the cells in question, and a breach's sentence is true of the table as it is now, however long I've kept the breach.

## Other rules
- Names are compared exactly, so case and spaces matter. An axis's levels have to differ, and so do a table's grades. An axis needs a level, and a table needs a grade. A grade's name can't be empty.
- A table with no axes has one cell.
- The refusal of a circle of pairs has the circle's levels. Pairing a level with itself is accepted and changes nothing.
- A pair that already follows from the others changes no violation, repair or range. But `==` tells the two axes apart, and it can change which of several equally strict cells a breach or a failure names.
- A description shows names as they were given, with "/" between levels and no quoting. So the cells ("x/y", "z") and ("x", "y/z") read alike, and a grade named "blank" reads like a blank cell. `levels_of` and `grade_name` always tell them apart.
- Violations are sorted by their better cell and then their worse one, and locks don't hide them. Changes, breaches, blank ranges and filled cells are in the order of their cells.
- `set_grade` refuses to change a locked cell, even a blank one. A locked blank still gets a range, and its lock is never an obstacle, though its bounds can be.
- A blank or locked cell can have bounds too, and a grade that breaks a bound is accepted.
- A floor at the mildest grade, or a ceiling at the most severe, is still reported with a breach if it's the strictest.
- A breach's sentence names both bounds if they leave no grade, and otherwise the one that the grade breaks. It says that the breach is out of date, with the cell's present grade, unless each bound that the breach records is set at the same cell and grade, even one that isn't at fault, and those bounds still put the cell in breach.
- A direction limits just the graded cells, and adds no bounds to the repaired table.
- If several pairs of demands conflict, the obstacle is one of them, so removing it may show another. Unless it's two locks, it names the strictest of each cell's demands, and of equally strict ones a lock comes first, then a bound, and then the direction.
- A fill of an inconsistent table fails even if there's nothing to fill.
