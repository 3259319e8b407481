# Reviews

## 2027-01-08, at e66cf08
I found three bugs. Each also shows before coverage was added, but with `min_coverage` the first two now
hide a part that's all there. Options are the defaults, and the tolerance is 0.1, unless a case says otherwise.

### 1. A part with two far apart groups of holes comes back in pieces, or wrongly paired, with no warning
**Input.** Draw points as test/drawn.stet does, from v = 1, and take each coordinate mod 10. Deal them in
order into two groups of 20, skipping any point that the group already has. The first begins (1, 4), (6, 7),
and the second (7, 7), (2, 3). Add 500 to the second group's x, and add all 40 as one reference. Observe all
40, turned 3° counterclockwise about (0, 0) and rounded to one decimal place.

**Right answer.** One match of 40 pairs, with a coverage of 1, by rule 5. Nothing is missing or added, and
the least squares fit of the true pairs leaves no error over 0.062.

**What it did.** It gave two matches, as if the part were there twice, with 24 and 23 pairs, coverages of 0.6
and 0.575, and significances of 42 and 39. Seven of those pairs are wrong, and neither match has an
alternative. With `min_coverage: 0.75` there's no match. That happens at 11 of the turns from 1° to 89°, and
at 44 of them with 1,000 in place of 500. With 1,000 and 37°, it splits at a scale of exactly 1 too.

**A second input.** The reference has (i, j) and (100 − j, i), for i from 0 to 9 and j of 0 and 1, like two
connectors on a board. Observe it turned 7°, and rounded in the same way. All 40 true pairs fit within 0.069.
It gave one match of 38 pairs, of which 18 are wrong, at a scale of 0.9896, with a significance of 80 and no
alternative. The true placement isn't returned at all, against rules 5 and 6.

### 2. Holes that are repeated in both sets count as more support, so a wrong placement wins
**Input.** The reference is (0, 0), (60, 0), (60, 35), (0, 35), (20, 10) and (45, 8), and then the repeats
(0.001, 0), (0.002, 0) and (60.001, 0). Observe the same six holes, and then (60.001, 35), (60.002, 35) and
(0.001, 35).

**Right answer.** The part unturned, on all six holes, with a coverage of 1. That's the answer if either set's
repeats are left out, and by rule 9 repeats never count as more support, or hide a part.

**What it did.** The match is turned 180°, with seven pairs on just the four corners, and a coverage of 0.667.
The true placement is only its alternative. With `min_coverage: 0.75` there's no match, though every hole is there.

The ticket's keyed ring (case 4) does the same. Repeat its holes at 0° and 30° in the reference, and those at
90° and 120° in the observed set, each with 0.001 added to x. The match is turned 90° and misses the key hole,
and `min_coverage: 1` gives nothing. With a fifth of the holes repeated at random in each set, 23 of 50 keyed
rings had a coverage under 1.

### 3. An oversize part isn't found, though over half of its holes fit
**Input.** The reference is (92, 73), (82, 34), (83, 42), (34, 56), (84, 3) and (31, 33). Observe all six with
each coordinate multiplied by 1.003, at a scale of exactly 1.

**Right answer.** One match of four pairs. NOTES.md and README.md say that an oversize part matches with the
holes that can be brought within the tolerance, if they're at least half. Holes 1, 2, 3 and 5, counting from 0,
fit within 0.084, and match with a significance of 6.9 when only they are observed.

**What it did.** There's no match, even with the check for luck off and a `patience` of 100. That happened to
31 of 2,057 random oversize parts of 6 to 10 holes of which at least half fit. Another 235 matched on fewer
holes than fit, which lowers their coverage.

### Known gaps, for the owner to decide
- **A speck can stand in for a missing hole, and pass a least coverage.** Add the ticket's bracket with a sixth
  hole at (2000, 0), and observe the bracket and a speck at (2000, 5). The coverage is 1, even at a scale of
  exactly 1. You allowed a distant speck to be paired, but that was before it could pass a part as whole.
- **Close holes count as one.** The bracket with a second hole 0.19 beside each of its five has a coverage of 1
  when only five of the ten are observed. That's the open question in NOTES.md.
- **Heavy clutter hides a part when no scale is given.** Eight holes among 160 specks in the same area were
  missed in 19 of 30 searches. README.md warns of that, but the answer looks just like "not there".
- **A `min_pairs` of 2, `neighbors` of 1 or `patience` of 0 panics** in the caller, as the options are built.
  The other bad options fail with a `Problem`.

### What I tried
All of it went through a caller that isn't committed.
- About 4,800 searches with a known answer, on scattered holes, groups, rows, rings, spirals, grids and keyed
  parts. They had noise, hidden holes, clutter, several appearances or repeats, with and without an exact scale.
  Twice, repeats in the reference alone lost holes from a part with far apart groups, much as in bug 1. I found
  no short input for that.
- `coverage` against a plain count of each match's holes, for about 4,000 matches, with copies and chains at
  scales from 0.3 to 3. It always agreed.
- Each of the ticket's 300 parts on one pitch, turned and rounded, with mirror images allowed and a least
  coverage of 0.75. Each matched just its own drawing.
- The edges of `min_coverage`, empty and coincident observed sets, map coordinates, a mirror image, and scales
  from 1e-110 to 1e150. All were right.
- Times before and after coverage was added, for references of 200,000 holes that were sorted, clustered,
  repeated, or on a ring, a line or a grid. No run took much longer than before.
- Two more gaps that README.md names. It found 121 of 400 small rectangles, as it says, and six copies of every
  hole hid none of 100 parts.

## 2027-01-08, a second review, at 827bd65
I found four more bugs. Options are the defaults, and the tolerance is 0.1, unless a case says otherwise.
A "step" sets v to v × 48271 mod 2147483647, and each case starts from v = 1. Times are rough.

### 1. Unrelated sets with two rows that meet match in up to 283 searches of 1,000
**Input.** For each point, take a step, and let t be (v mod 100000) / 1000. The points are (t, 50) and (50, t)
in turn, like markers along two crossing roads, and begin (48.271, 50), (50, 5.794). Deal 40 to a reference in
a new index, and observe the next 40. Do that 1,000 times.

**Right answer.** At most 5 searches match, by rule 5 and the owner's limit for sets with a row. The sets share
no pitch or spacing. With every point at (t, 0) instead, none match.

**What it did.** 283 searches matched, and 44 had a significance of 5 or more, which stands for one in 100,000.
The 551st gave 10 pairs at a scale of 0.618, with a significance of 8.8 and no alternative.

| Layout | Matches in 1,000, with 40 points | At a scale of exactly 1 | With 20 points, at any scale |
|-|-|-|-|
| That cross | 283 | 17 | 17 |
| A corner: (t, 0) and (0, t) | 113 | 3 | 21 |
| A plate's edges: (t, 0), (0, t), (t, 100) and (100, t) | 47 | 70 | 2 |

README.md excuses two parallel rails as shared structure, but names none of these, and NOTES.md has no such exception.

### 2. A match has no warning, though the part fits just as well on most of its points
**Input.** A strip repeats the holes (0, 0), (7, 2) and (3, 11) every 20 along x. The reference has three of
those groups. Observe five, with no noise.

**Right answer.** All nine holes fit exactly at shifts of 0, 20 and 40. The one at 20 uses six of the nine
points of each of the others, so both need it as a warning, by rule 6 and README.md's `alternatives`.

**What it did.** The match at 0 has the warning. The match at 40 has no alternatives, so it passes as certain.
It's the same at a scale of exactly 1. If the first group isn't observed, the match at 40 does get that warning.

With four groups against seven, a second match of 9 pairs at a shift of 80 has no alternatives, though all 12
holes fit at 60 and use every one of its points. Of 300 turned and rounded strips, with 3 to 6 groups against
up to 12, 84 had a whole match with no warning.

### 3. A `min_pairs` that a large match falls short of turns 0.1 s into minutes
**Input.** The reference has 10,000 points. Each takes two steps, for x and then y, which are v mod 10000.
Observe all but points 0, 5, 10 and so on, with `min_pairs: 9000`.

**Right answer.** No match, in seconds at most. The default finds the 8,000 pairs in 0.08 s, and
`min_coverage: 0.9` refuses them as fast. With `min_pairs: 9000`, 8,000 unrelated points take 4 s.

**What it did.** It gave no match after 333 s. Similar sets of 1,000, 2,000 and 4,000 points took 3, 14 and 61 s.

### 4. A short streak of clutter turns a search of 1 s into minutes
**Input.** The reference has a million stars, made as in bug 3 but with v mod 100000. The tolerance is 1, which
is 1% of their spacing, as in README.md's table. Observe the 37 stars whose x and y are both from 50,000 to
50,599. Add a satellite's trail, at (50100 + 3i, 50300) for i from 0 to 99.

**Right answer.** The 37 pairs, in seconds. README.md gives 0.5 s for such a view with 12 strays, and none of
the slow cases that it lists is this one. The stars alone took 1 s here.

**What it did.** It gave the right match after 318 s, against 17 s with 100 scattered specks. Just the trail's
first 20 points took 55 s, or 64 s at a scale of exactly 1, against 2 to 3 s with 20 scattered specks. Among
200,000 stars, a clump of 40 specks in a square of 20 took a search from 0.2 s to 42 s.

### Known gaps, for the owner to decide
- **Unrelated parts with two rails nearly always match at a known scale.** With (t, 0) and (t, 40) in bug 1,
  928 searches of 1,000 matched at a scale of exactly 1, with significances of up to 12.6. With no scale, 299 did.
- **A grid needn't be large to take minutes.** At a pitch of 5, a view of 10 by 10 in a grid of 30 by 30 took
  261 s. With a fifth of the grid's holes left out at random, it took 308 s. README.md gives 23 s for a larger grid.
- **Adding a reference can lose a far apart pattern, with no sign.** Draw 2,100 points as in TICKET.md, add the
  first 1,000, and observe the first 8 at a scale of exactly 1. They match. Add the other 1,100 as a second
  reference, and they don't, since the index has over 2,000 points.
- **Parts that touch on one pitch are miscounted.** Three grids of 3 by 3, side by side as one of 9 by 3, give
  four matches at an exact scale with `min_coverage: 1`. Two of 2 by 2 gave one at 9 of 30 turns, when rounded.
- **Four holes in a row pass for luck.** (0, 0), (5, 0), (10, 0) and (15, 0), turned and rounded to one decimal
  place, weren't found at 81 of 89 turns, with nothing else in either set. An exact scale found them all.

### What I tried
All of it went through a caller that isn't committed. Apart from the cases above, I found nothing wrong.
- One option changed at a time, for 220 noisy parts of 11 kinds: `min_pairs`, `min_significance`,
  `alternative_share`, `neighbors`, `allow_mirror` and `scales`. The whole placements were always as many.
- About 3,000 searches with a known answer: overlapping appearances, a small part indexed beside a grid or a
  catalog, pitches of a few tolerances, noise up to the tolerance, a very distant stray, and up to 10,000
  sightings of each hole. Two short rows with hidden holes and clutter were refused as luck.
- 600 far apart patterns, at scales from 0.01 to 100, at either end of a range, mirrored, and with either set
  the small one. Parts of the right size among oversize ones were found too.
- Warnings for rotated and mirrored symmetry, for up to 30 places in a reference, and for 625 flanges at once.
- About 40,000 searches of unrelated sets. Sets of eight close twins matched 8 times in 1,000.
