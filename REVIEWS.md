# Reviews

## 2027-01-07, of b59fa1d

One bug, of speed. I saw no wrong entry, lost entry or panic. Times are from `stet build`, on four cores.

### What I tried
- About 15,000 random systems of up to 500 unknowns, with ties, stored zeros, -0 and values from
  1e-310 to 1e307. I solved them at several capacities, and the symmetric ones by plans too. Every
  answer, `needed` and failure matched stepwise.tests, and no plan's capacity or factor was exceeded.
- 3,360 kinds of assembly, each with 4,000 and 32,000 rows: exact, low, high, mixed and absurd
  expected lengths, with long rows among short ones, in four orders. None took over 0.5 s.
- Plans for hubs, wheels, combs, trees, strips, a cube and a dense matrix, with up to 1.6 million
  unknowns. Planning always took under 2 s.
- Frames of up to 20 bays and 40 storeys, in meters and millimeters, with and without a plan. All with
  a fixed base were solved, and all with no supports or free to slide were refused. For one pin, see below.

### Bug: with a hub, solving in the order that `Plan.new` chose can take quadratic time
**Input.** A hub holds a chain by hangers, each with a joint in its middle. Unknown 0 is the hub. For
each i from 1 to n, unknown i is tied to 0 and to n + i, and n + i is tied to n + i + 1 unless i is n.
A tie is -1 in both places, a diagonal entry is its row's number of entries, and the right side is the
rows' sums, so every unknown is 1. Call `Plan.new(matrix).solve(matrix, right_side)`.

**The right answer** takes about a second for a million unknowns. The factor has just three entries
for each, and `Plan.with_order`, given (1, n + 1, 2, n + 2, …, 0), has the same factor and `needed` and
is that quick. Plans are offered for huge systems with hubs, and the library picked this order itself.

**What it did.** The unknowns are right, but for a million of them the solve took 102 s, and copied 82
billion entries to add one million. With `plan.capacity()` it took 41 s.

| n | Unknowns at a joint | Unknowns | By `Plan.new` | Its `stats.copied` | By the order above |
|-:|-:|-:|-:|-:|-:|
| 50,000 | 1 | 100,001 | 0.6 s | 817,180,120 | 0.06 s |
| 200,000 | 1 | 400,001 | 12 s | 13,079,520,619 | 0.3 s |
| 500,000 | 1 | 1,000,001 | 102 s | 81,753,301,709 | 0.7 s |
| 50,000 | 3 | 300,003 | 4 s | 2,255,243 | 0.5 s |
| 100,000 | 3 | 600,003 | 17 s | 4,510,796 | 1 s |

With three at a joint, each tie is a whole block. Little is copied then, so the slides that rule 5
allows aren't the whole story. A grid five joints wide shows it too, if its last joint is a hub that's
tied to one long edge instead: 400,000 unknowns took 0.8 s, and 1,600,000 took 15 s.

### For the owner to decide
These follow the rules as they're written, but could hurt a user. The worst is first.

1. **A small frame that's free to turn can get an answer, with no warning.** The known limit was for
   "a very large structure". Take `light_frame(bays, storeys, meter, false)` from bench/structures.stet,
   and put it on one pin with `hold(unknown => unknown < 2)`.
   - With 1 bay and 31 storeys in meters (192 unknowns), a planned solve gives a displacement of
     2e11 m. `elimination.solve` refuses it.
   - With 16 bays and 15 storeys in millimeters (816 unknowns), `elimination.solve` gives 5e12 mm. A
     planned solve refuses it.
   - Of the 800 sizes up to 20 by 40, 12 got through by a plan in meters, and 55 without one in
     millimeters. Should a solve also check that its answer balances the loads?
2. **The slow slides in NOTES.md also happen inside `elimination.solve`.** Take the bug's matrix, with
   the hub moved from first to last, and give no capacity. With n = 100,000 it takes 5 s. With
   n = 500,000 it takes 193 s, and copies 245 billion entries to add one million. By hand, a hemmed-in
   row of 320,000 entries took 81 s to gain as many, with most of the workspace free. Should rule 2
   still win at that price?
3. **An exact expected length doesn't make a long row quick to fill.** Setting 320,000 entries in
   falling order took 32 s, while `stats` showed nothing copied.
4. **A sound structure with a stiff link is refused.** A spring of 1 to the ground, and a link of 1e10
   beyond it, are singular at column 1. With 1e9 they're solved. A lower tolerance lets more of 1 through.
5. **A workspace that's been emptied may still ignore exact lengths.** In a workspace of 1,000, add six
   rows of one entry, each expecting 1,000, and finish them all. Then add 100 empty rows expecting 10,
   and fill them in turn. They get no room, and 25,372 entries are copied. Had the first six expected 5,
   none would be.

## 2027-01-07, of fc66789, looking where the first review didn't

Three bugs: one wrong answer, and two of speed. I saw no lost entry or panic. Times are from
`stet build`, on four shared cores, and vary by up to half.

### What I tried
- Beams and frames with known answers, whose supports or imposed movements are a large number on the
  diagonal. See bug 1.
- 10,000 repeating patterns of adding, growing, shortening, emptying and finishing rows, with and
  without expected lengths, each at two sizes and two capacities. None was refused. See bug 2.
- Strips, tubes, rings, towers, solids, trees and thousands of random repeating strips, solved by a
  plan with no capacity, with `plan.capacity()` and, for the named shapes, with `needed`. See bug 3.
- Sixteen solves at once, half of them sharing a plan, with `STET_CORES` at 1, 2, 3, 4 and 7. The same
  two systems under Valgrind, which has no AVX-512. Every bit agreed.
- README.md's three examples, from another project that added the package. They print what it says.

### Bug 1: `elimination.solve` gets a sound structure badly wrong if a movement is imposed on it
**Input.** Take `light_frame(1, 2, 1000.0, true)` from bench/structures.stet: 1 bay and 2 storeys, in
millimeters, with 12 unknowns. Push its roof 10 mm sideways in the textbook way, by making the entry at
(9, 9) 1e20 and the load at 9 1e21. The smallest case is the rows (1, -3) and (-3, 1e20), with the right
side (0, 1e20).

**The right answer** has the first floor sway by 4.352 mm (unknown 0), by exact fractions. The small
case's is (3, 1), as its first row shows. Both matrices are symmetric and positive definite, and a
planned solve gets both right. The owner holds a support by 1e20 too, in tests/supports.tests.

**What it did.** The floor sways by **-0.584 mm**, the wrong way, and the small case gives **(0, 1)**.
Neither call fails. Of the 100 frames up to 10 by 10, pushed at the roof's last joint, 12 were off by
over 1% of the largest movement. With 1e30, and that joint turned by 0.001 instead, all 100 were: the
smallest moves 183 m in place of 0.4 mm.

These are the unknowns of plain partial pivoting, so they keep rule 7, and a right answer or a refusal
would need that rule or the rule for pivots to change. I count it as a bug because the answer is
plausible and wrong, and README.md warns of nothing like it.

### Bug 2: a long row is copied whole for each new entry while short rows come and go after it
**Input.** In a workspace of 10n, add one empty row. Then, for each i below n: add two rows of one
entry, set column i of the first row, and finish the two. At most n + 2 entries are ever held.

**The right answer** copies a few times n entries, by rule 5 and the spec's "Copying must stay low".
Nine tenths of the workspace is always free. With one short row at a time in place of two, n = 500,000
takes 0.1 s and copies 500,000.

**What it did.** The entries are right, but every `set` copied the whole row.

| n | Time | `stats.copied` | Of that, in moves to the end |
|-:|-:|-:|-:|
| 100,000 | 2 s | 4,999,950,000 | 271,835,593 |
| 200,000 | 13 s | 19,999,900,000 | 1,031,276,927 |
| 500,000 | 103 s | 124,999,750,000 | 6,065,538,684 |

This isn't the slide for "one free slot" that NOTES.md allows. The row keeps gaining thousands of
slots, and the moves to the end, which rule 2 doesn't force, are nearly quadratic by themselves. With a
quarter to spare, n = 100,000 copies 2 billion entries and compresses 37,488 times.

### Bug 3: a solve in `plan.capacity()`, as README.md shows it, can take quadratic time
**Input.** A strip has n bays of five unknowns, and bay k begins at 5k. Counting from there, its ties
are 0-1, 0-2, 0-4, 2-3 and 2-4, and, unless it's the last, 0-9, 1-8, 3-7 and 4-6. A tie is -1 in both
places, a diagonal entry is its row's number of entries, and the right side is the rows' sums. Call
`plan.solve(matrix, right_side, plan.capacity())` with `Plan.new(matrix)`. There's no hub, and no long row.

**The right answer** takes under a second, as it does with no capacity or with 1% more. The library
chose both the order and the capacity. Rule 5 asks for some spare room, but README.md's example passes
just this number, and nothing tells the caller that it leaves none here.

**What it did.** The unknowns are right. Such strips are rare: I found six among some tens of thousands.

| Unknowns | With `plan.capacity()` | Its compressions | Its `stats.copied` | With 1% more | With none given |
|-:|-:|-:|-:|-:|-:|
| 50,000 | 19 s | 19,738 | 3,844,033,319 | 0.1 s | 0.03 s |
| 100,000 | 102 s | 39,485 | 15,383,974,412 | 0.4 s | 0.15 s |
| 200,000 | stopped at 5 minutes | | | 0.7 s | 0.3 s |

### For the owner to decide
These follow the rules as they're written, but could hurt a user. The worst is first.

1. **A structure with no support at all gets an answer if one spring is a few million times another.**
   The rows (1e6, -1e6, 0), (-1e6, 1000000.3, -0.3) and (0, -0.3, 0.3), with the right side (0, 0, 1),
   move by 2e10, with or without a plan. README.md gives only one that's free to turn as getting through.
2. **A sound beam of equal elements is refused by a plan.** A cantilever 10,000 mm long, with an EI of
   4.83e13, is solved in 1,400 elements and singular in 1,500. `elimination.solve`, or a tolerance of 0,
   gets its tip to within 0.01% in 2,000. README.md blames only stiffnesses that differ widely.
3. **Being told that there's too little room can take ten times as long as the solve.** A solid of 20
   by 20 by 20 nodes, with three unknowns at each, is solved by a plan in 6 s. One slot short, it took
   57 s to fail. README.md says only "longer".
4. **Running again in just `needed` can be over ten times slower.** A tower of 3 by 3 by 8,000 joints,
   with three unknowns at each, takes 0.6 s by a plan, and 14 s in `needed`. README.md's table shows
   no cost in time.
5. **Leaving out zeros can slow a solve without a plan.** Take a banded mesh of 300 by 300, with two
   unknowns at a node that don't affect each other. It takes 6 s with the zeros stored, and 18 s
   without them, though the factor is half the size. Either half alone takes 1 s.
6. **A finished row keeps about 40 bytes for good.** Passing 20 million rows, one at a time, through a
   workspace of 100 slots took 766 MB, and `layout()` then took 0.2 s to list nothing.
