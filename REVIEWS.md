# Reviews

## 2027-01-09, of b8ace4c
I found three cases in which a call takes minutes where seconds would do. I found no wrong violation, repair, range or fill, and no panic.

### What I tried
- README.md's three examples, from a separate project. They print what it shows.
- 300,000 random tables of up to 64 cells, with partly ordered axes, blanks, locks, bounds and costs from 0 to the largest. I compared `violations` with a test of every pair, repaired each table twice in each direction, filled the repairs, and compared the failures of `fill_blanks` and `blank_ranges`.
- About 2,600 timed repairs of 65,000 to 90,000 cells, varying the shape, the damage, the costs and the share of blanks, and then the slowest kinds at up to a million cells.
- No axes, 5,000 axes, one grade, a cell count that overflows, a circle of 500,000 levels, odd names, and a breach that's out of date.

### Bugs
Times are for one call, in a program made by `stet build`. Costs are 1 unless given.

**1. `violations` takes over a minute on a large table that's nearly all blank.**
- Input: a 1,000 × 1,000 table with ordered axes and the grades low and high. The first row is high, the last row is low, and the rest is blank.
- Right answer: 500,500 violations, in a second or two. Only 2,000 cells have a grade, `repair` takes 0.2 s, and README.md says that `violations` usually takes as long as a repair plus a second for each million. Its "at worst" does allow this time, but a new matrix usually starts out nearly blank, and one that can't be filled is just when a user asks for the violations.
- What it did: listed the 500,500 in 80 s. At 300 × 300 it took 1.2 s. Grading just the diagonal, with 500 highs and then 500 lows, took 42 s. A table of 5 grades that rise along both axes, with a random 1% of its cells graded and each off by at most one grade, took 60 s for 1.8 million violations.

**2. `repair` takes 50 to 140 times as long if the axes list pairs that follow from the others.**
- Input: a 300 × 300 table with 1,000 random grades. Both axes come from `Axis.partly_ordered`, with the pair (i, j) for every i < j, as a caller would get by testing each two levels.
- Right answer: the same repair as with just the pairs (i, i + 1), which is the same order and takes 1.9 s and 35 MB. README.md gives 2 s for this table, and warns of the number of pairs only for filling.
- What it did: made as many changes at the same cost, in 95 s and 2.1 GB. With 5 grades it took 23 s instead of 0.17 s.

**3. `repair` takes quadratic time on a wide hierarchy that's three levels deep.**
- Input: one partly ordered axis with the levels root, a0, b0, a1, b1 and so on, and the pairs (root, ai) and (ai, bi) for 125,000 values of i. Root is high, and a step down costs it 1,000,000. The other cells are low.
- Right answer: raise the 250,000 low cells, in about a second. With root locked instead, that repair takes 0.02 s. The axis is the size of one in test/large.stet, and has none of the long strands that README.md warns of.
- What it did: raised them in 65 s. It took 2 s for 25,000 values of i, and 8 s for 50,000. It's slow with equal costs too: add the high cells ci and di with the pairs (di, ci) and (ci, root), and 62,500 values of i take 29 s.

### For the owner to decide
- **`explain_breach` can say something false once a bound has changed.** In the row low, high, give a the floor medium, and keep its breach. Clear the floor, and the sentence is still "a (low) is below the floor medium, set at a". Or raise the floor to high and the grade to medium, and it's "a (medium) is within its bounds", though a is in breach. A fresh breach is always right. Should an old one be judged by today's bounds?
- **A fill leaves a locked blank empty, and doesn't say so.** Filling low, locked blank, high succeeds with an empty list, so a caller may take the draft for complete. This is the open question in NOTES.md.
- **`violations` has no limit.** A random 200 × 200 table of 5 grades listed 163 million, in 43 s and 7 GB. That grows with the square of the number of cells, so 300 × 300 would need about 35 GB.
- **A few costly cells slow a repair beyond README.md's times.** A random 1,000 × 1,000 table of 5 grades takes 3 s, but 21 s if one cell in a thousand costs 1,000,000 a step. README.md says under 10 s.
- **Two cells can read alike.** With a grade named "blank" and levels that contain "/", a violation between two different graded cells can name both "x/y/z", and call one "(blank)". NOTES.md accepts this.
- **Picks from two blanks' ranges can conflict,** as NOTES.md says. I saw it in low, blank, blank, high. `fill_blanks` avoids it.
