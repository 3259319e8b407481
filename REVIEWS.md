# Reviews

## 2027-01-08, at e66cf08
I found three bugs. Each also shows before coverage was added, but with `min_coverage` the first two now
hide a part that's all there. Options are the defaults, and the tolerance is 0.1, unless a case says otherwise.

### 1. A part with two far apart groups of holes comes back in pieces, or wrongly paired, with no warning
**Input.** Draw points as test/drawn.stet does, from v = 1, and take each coordinate mod 10. Deal them in
order into two groups of 20, skipping any point that the group already has. The first begins (1, 4), (6, 7),
and the second (7, 7), (2, 3). Add 500 to the second group's x, and add all 40 as one reference. Observe all
40, turned 3° counterclockwise about (0, 0) and rounded to one decimal place.

**Right answer.** One match of 40 pairs, with a coverage of 1, by rule 5. Nothing is missing or added, and
the least squares fit of the true pairs leaves no error over 0.062.

**What it did.** It gave two matches, as if the part were there twice, with 24 and 23 pairs, coverages of 0.6
and 0.575, and significances of 42 and 39. Seven of those pairs are wrong, and neither match has an
alternative. With `min_coverage: 0.75` there's no match. That happens at 11 of the turns from 1° to 89°, and
at 44 of them with 1,000 in place of 500. With 1,000 and 37°, it splits at a scale of exactly 1 too.

**A second input.** The reference has (i, j) and (100 − j, i), for i from 0 to 9 and j of 0 and 1, like two
connectors on a board. Observe it turned 7°, and rounded in the same way. All 40 true pairs fit within 0.069.
It gave one match of 38 pairs, of which 18 are wrong, at a scale of 0.9896, with a significance of 80 and no
alternative. The true placement isn't returned at all, against rules 5 and 6.

### 2. Holes that are repeated in both sets count as more support, so a wrong placement wins
**Input.** The reference is (0, 0), (60, 0), (60, 35), (0, 35), (20, 10) and (45, 8), and then the repeats
(0.001, 0), (0.002, 0) and (60.001, 0). Observe the same six holes, and then (60.001, 35), (60.002, 35) and
(0.001, 35).

**Right answer.** The part unturned, on all six holes, with a coverage of 1. That's the answer if either set's
repeats are left out, and by rule 9 repeats never count as more support, or hide a part.

**What it did.** The match is turned 180°, with seven pairs on just the four corners, and a coverage of 0.667.
The true placement is only its alternative. With `min_coverage: 0.75` there's no match, though every hole is there.

The ticket's keyed ring (case 4) does the same. Repeat its holes at 0° and 30° in the reference, and those at
90° and 120° in the observed set, each with 0.001 added to x. The match is turned 90° and misses the key hole,
and `min_coverage: 1` gives nothing. With a fifth of the holes repeated at random in each set, 23 of 50 keyed
rings had a coverage under 1.

### 3. An oversize part isn't found, though over half of its holes fit
**Input.** The reference is (92, 73), (82, 34), (83, 42), (34, 56), (84, 3) and (31, 33). Observe all six with
each coordinate multiplied by 1.003, at a scale of exactly 1.

**Right answer.** One match of four pairs. NOTES.md and README.md say that an oversize part matches with the
holes that can be brought within the tolerance, if they're at least half. Holes 1, 2, 3 and 5, counting from 0,
fit within 0.084, and match with a significance of 6.9 when only they are observed.

**What it did.** There's no match, even with the check for luck off and a `patience` of 100. That happened to
31 of 2,057 random oversize parts of 6 to 10 holes of which at least half fit. Another 235 matched on fewer
holes than fit, which lowers their coverage.

### Known gaps, for the owner to decide
- **A speck can stand in for a missing hole, and pass a least coverage.** Add the ticket's bracket with a sixth
  hole at (2000, 0), and observe the bracket and a speck at (2000, 5). The coverage is 1, even at a scale of
  exactly 1. You allowed a distant speck to be paired, but that was before it could pass a part as whole.
- **Close holes count as one.** The bracket with a second hole 0.19 beside each of its five has a coverage of 1
  when only five of the ten are observed. That's the open question in NOTES.md.
- **Heavy clutter hides a part when no scale is given.** Eight holes among 160 specks in the same area were
  missed in 19 of 30 searches. README.md warns of that, but the answer looks just like "not there".
- **A `min_pairs` of 2, `neighbors` of 1 or `patience` of 0 panics** in the caller, as the options are built.
  The other bad options fail with a `Problem`.

### What I tried
All of it went through a caller that isn't committed.
- About 4,800 searches with a known answer, on scattered holes, groups, rows, rings, spirals, grids and keyed
  parts. They had noise, hidden holes, clutter, several appearances or repeats, with and without an exact scale.
  Twice, repeats in the reference alone lost holes from a part with far apart groups, much as in bug 1. I found
  no short input for that.
- `coverage` against a plain count of each match's holes, for about 4,000 matches, with copies and chains at
  scales from 0.3 to 3. It always agreed.
- Each of the ticket's 300 parts on one pitch, turned and rounded, with mirror images allowed and a least
  coverage of 0.75. Each matched just its own drawing.
- The edges of `min_coverage`, empty and coincident observed sets, map coordinates, a mirror image, and scales
  from 1e-110 to 1e150. All were right.
- Times before and after coverage was added, for references of 200,000 holes that were sorted, clustered,
  repeated, or on a ring, a line or a grid. No run took much longer than before.
- Two more gaps that README.md names. It found 121 of 400 small rectangles, as it says, and six copies of every
  hole hid none of 100 parts.
