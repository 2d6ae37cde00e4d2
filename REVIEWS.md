# Reviews

## 2027-01-09, of b8ace4c
I found three cases in which a call takes minutes where seconds would do. I found no wrong violation, repair, range or fill, and no panic.

### What I tried
- README.md's three examples, from a separate project. They print what it shows.
- 300,000 random tables of up to 64 cells, with partly ordered axes, blanks, locks, bounds and costs from 0 to the largest. I compared `violations` with a test of every pair, repaired each table twice in each direction, filled the repairs, and compared the failures of `fill_blanks` and `blank_ranges`.
- About 2,600 timed repairs of 65,000 to 90,000 cells, varying the shape, the damage, the costs and the share of blanks, and then the slowest kinds at up to a million cells.
- No axes, 5,000 axes, one grade, a cell count that overflows, a circle of 500,000 levels, odd names, and a breach that's out of date.

### Bugs
Times are for one call, in a program made by `stet build`. Costs are 1 unless given.

**1. `violations` takes over a minute on a large table that's nearly all blank.**
- Input: a 1,000 × 1,000 table with ordered axes and the grades low and high. The first row is high, the last row is low, and the rest is blank.
- Right answer: 500,500 violations, in a second or two. Only 2,000 cells have a grade, `repair` takes 0.2 s, and README.md says that `violations` usually takes as long as a repair plus a second for each million. Its "at worst" does allow this time, but a new matrix usually starts out nearly blank, and one that can't be filled is just when a user asks for the violations.
- What it did: listed the 500,500 in 80 s. At 300 × 300 it took 1.2 s. Grading just the diagonal, with 500 highs and then 500 lows, took 42 s. A table of 5 grades that rise along both axes, with a random 1% of its cells graded and each off by at most one grade, took 60 s for 1.8 million violations.

**2. `repair` takes 50 to 140 times as long if the axes list pairs that follow from the others.**
- Input: a 300 × 300 table with 1,000 random grades. Both axes come from `Axis.partly_ordered`, with the pair (i, j) for every i < j, as a caller would get by testing each two levels.
- Right answer: the same repair as with just the pairs (i, i + 1), which is the same order and takes 1.9 s and 35 MB. README.md gives 2 s for this table, and warns of the number of pairs only for filling.
- What it did: made as many changes at the same cost, in 95 s and 2.1 GB. With 5 grades it took 23 s instead of 0.17 s.

**3. `repair` takes quadratic time on a wide hierarchy that's three levels deep.**
- Input: one partly ordered axis with the levels root, a0, b0, a1, b1 and so on, and the pairs (root, ai) and (ai, bi) for 125,000 values of i. Root is high, and a step down costs it 1,000,000. The other cells are low.
- Right answer: raise the 250,000 low cells, in about a second. With root locked instead, that repair takes 0.02 s. The axis is the size of one in test/large.stet, and has none of the long strands that README.md warns of.
- What it did: raised them in 65 s. It took 2 s for 25,000 values of i, and 8 s for 50,000. It's slow with equal costs too: add the high cells ci and di with the pairs (di, ci) and (ci, root), and 62,500 values of i take 29 s.

### For the owner to decide
- **`explain_breach` can say something false once a bound has changed.** In the row low, high, give a the floor medium, and keep its breach. Clear the floor, and the sentence is still "a (low) is below the floor medium, set at a". Or raise the floor to high and the grade to medium, and it's "a (medium) is within its bounds", though a is in breach. A fresh breach is always right. Should an old one be judged by today's bounds?
- **A fill leaves a locked blank empty, and doesn't say so.** Filling low, locked blank, high succeeds with an empty list, so a caller may take the draft for complete. This is the open question in NOTES.md.
- **`violations` has no limit.** A random 200 × 200 table of 5 grades listed 163 million, in 43 s and 7 GB. That grows with the square of the number of cells, so 300 × 300 would need about 35 GB.
- **A few costly cells slow a repair beyond README.md's times.** A random 1,000 × 1,000 table of 5 grades takes 3 s, but 21 s if one cell in a thousand costs 1,000,000 a step. README.md says under 10 s.
- **Two cells can read alike.** With a grade named "blank" and levels that contain "/", a violation between two different graded cells can name both "x/y/z", and call one "(blank)". NOTES.md accepts this.
- **Picks from two blanks' ranges can conflict,** as NOTES.md says. I saw it in low, blank, blank, high. `fill_blanks` avoids it.

## 2027-01-09, of fbda16a
A second review of the same code, looking where the first didn't. I found one more case in which a call takes minutes where seconds would do. I found no wrong answer and no panic. The code hasn't changed, so the three bugs above are still open.

### What I tried
- 100,000 random tables of up to 1,600 cells, with partly ordered axes, blanks, locks and bounds. Swapping the axes, shuffling the levels and multiplying the costs by a billion gave the same repair in each direction. I also checked some of what's only tested: which demand an obstacle names, that `InBreach` has the first breach, the sentence for a mended breach, and that shuffled or repeated pairs give equal axes.
- About 2,700 timed calls on 59,000 to a million cells, with bounds, locks, directions, up to 100,000 grades, up to 18 axes of two levels, and costs that are much higher one way than the other. The partly ordered axes were trees, stars, zigzags, tiers, divisors and random ones. Bounds and locks never added more than 0.2 s to a repair of 90,000 cells.
- `violations` on 144 tables of about 250,000 cells with no blanks, and with typos or slips. None took over 1.5 s.
- From a separate project: `stet prove deps`, `stet release`, and 16 tasks that repair one table. All worked. A JavaScript build compiles, but I didn't run it.

### Bugs
Times are for one call, in a program made by `stet build`.

**4. One typo in a table with ordered axes makes `repair` take up to four minutes, if raising a grade is free or far cheaper than lowering it.**
- Input: a 5 × 200,000 table with two ordered axes, 100 grades, and `StepCost { up: 0, down: 1 }` for every cell. The cell in row r and column c has the grade `(r + c) * 100 / 200_004`, which is consistent. Give cell 0 the grade 99, and call `repair()`.
- Right answer: raise the 990,009 milder cells to 99 at no cost, in seconds. README.md gives under 3 s for a million cells with a few typos, and "up to a few times as long" if the table is narrow. It allows a cost of 0, and doesn't say that costs affect the time. `repair(:raise_only)` returns the very same table in 0.15 s.
- What it did: returned that table in 238 s. It took 8 s at 5 × 50,000 and 46 s at 5 × 100,000, so the time is at least quadratic there. With the axes swapped it took 41 s, and with `StepCost { up: 1, down: 1_000_000 }` it took 221 s.
- A square table is slow too. With g grades, the grade `(r + c) * g / (rows + columns - 1)`, the most severe grade in cell 0 and raising free, 1,000 × 1,000 took 66 s for 1,000 grades and 10 s for 5. At 300 × 300, 1,000 grades took 3 s, where README.md gives 0.1 s.
- Unlike bugs 2 and 3, this needs no partly ordered axis, and no cell with a cost of its own.

### For the owner to decide
- **`violations` can be quadratic with no blanks and few violations.** Take one partly ordered axis with a medium level named hub, and for each i the high levels ai and bi and the low levels xi and yi. The pairs are (ai, hub), (hub, bi), (ai, xi) and (ai, yi). With 62,500 values of i it took 4 s, and with 125,000 it took 17 s for 375,000 violations, where `repair` takes 0.1 s. README.md's "at worst" allows this, and I had to design the input. Is it worth mending along with bug 1?
- **`grade_named` slows down with the number of grades.** Setting 250,000 cells by name took 0.15 s with 1,000 grades, and 9 s with 100,000, as a grid of prices in cents might have. Should it be quick for that many?
