# Notes

## Open questions about the spec
- **What is "a cost per step of change"?** Here each cell has a cost for a step up and one for a step down, both 1 unless the caller says otherwise. A single cost for the whole table is the simplest case of that.
- **Which repair, when several are cheapest?** The one with the fewest steps of change, and among those the one with the most severe grades, since understating a risk is usually the worse mistake.
- **Does a repair fill in blank cells?** No. They stay blank, and the caller picks from their ranges.
- **What is a blank cell's range in an inconsistent table?** No grade would make that table consistent, so the call fails with a violation. Ask the repaired table.
- **Should any picks from the blanks' ranges fit together?** Here each range supposes that the other blanks stay blank. In the row low, blank, blank, high, both blanks get low to high, but picking high and then low makes a violation.
- **Should a description quote or escape names?** Here it shows them as they were given, with "/" between levels. So the cells ("x/y", "z") and ("x", "y/z") read alike, and a grade named "blank" reads like a blank cell. `levels_of` and `grade_name` always tell them apart.
- **Should `violations` have a limit?** Here it lists them all, so a large, badly scrambled table can use up the machine's memory.

## Rules that must always hold
1. Every pair of cells in which the better input has the worse grade is listed, and no other pair is.
2. A repaired table has no violations.
3. No cheaper repair exists under my costs.
4. My locked cells never change.
5. A repair is refused only when two locked cells contradict each other, and then I'm told which two.
6. A consistent table comes back untouched.
7. A blank cell's range has every grade that keeps the table consistent, and no other.
8. An edit changes only what I asked for, and only `unlock` takes a lock off.
9. Valid axes, tables and names are always accepted.
10. The names that I'm shown are those of the cells in question.

## Other rules
- Names are compared exactly, so case and spaces matter. An axis's levels have to differ, and so do a table's grades. An axis needs a level, and a table needs a grade. A grade's name can't be empty.
- Pairs that go in a circle are refused, with the circle's levels. Pairing a level with itself, repeating a pair or listing the pairs in another order is accepted and changes nothing. A pair that already follows from the others changes no violation, repair or range, but `==` tells the two axes apart.
- A table with no axes has one cell.
- `set_grade` refuses to change a locked cell until it's unlocked. A blank can be locked too, which keeps it blank. It still gets a range, and is never an obstacle.
- Violations are sorted by their better cell and then their worse one, and locks don't hide them. Changes and blank ranges are in the order of their cells.
- If several pairs of locked cells contradict each other, the obstacle is one of them, so unlocking it may show another.
