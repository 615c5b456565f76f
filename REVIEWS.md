# Reviews

## 2027-01-07, of b59fa1d

One bug, of speed. I saw no wrong entry, lost entry or panic. Times are from `stet build`, on four cores.

### What I tried
- About 15,000 random systems of up to 500 unknowns, with ties, stored zeros, -0 and values from
  1e-310 to 1e307. I solved them at several capacities, and the symmetric ones by plans too. Every
  answer, `needed` and failure matched stepwise.tests, and no plan's capacity or factor was exceeded.
- 3,360 kinds of assembly, each with 4,000 and 32,000 rows: exact, low, high, mixed and absurd
  expected lengths, with long rows among short ones, in four orders. None took over 0.5 s.
- Plans for hubs, wheels, combs, trees, strips, a cube and a dense matrix, with up to 1.6 million
  unknowns. Planning always took under 2 s.
- Frames of up to 20 bays and 40 storeys, in meters and millimeters, with and without a plan. All with
  a fixed base were solved, and all with no supports or free to slide were refused. For one pin, see below.

### Bug: with a hub, solving in the order that `Plan.new` chose can take quadratic time
**Input.** A hub holds a chain by hangers, each with a joint in its middle. Unknown 0 is the hub. For
each i from 1 to n, unknown i is tied to 0 and to n + i, and n + i is tied to n + i + 1 unless i is n.
A tie is -1 in both places, a diagonal entry is its row's number of entries, and the right side is the
rows' sums, so every unknown is 1. Call `Plan.new(matrix).solve(matrix, right_side)`.

**The right answer** takes about a second for a million unknowns. The factor has just three entries
for each, and `Plan.with_order`, given (1, n + 1, 2, n + 2, …, 0), has the same factor and `needed` and
is that quick. Plans are offered for huge systems with hubs, and the library picked this order itself.

**What it did.** The unknowns are right, but for a million of them the solve took 102 s, and copied 82
billion entries to add one million. With `plan.capacity()` it took 41 s.

| n | Unknowns at a joint | Unknowns | By `Plan.new` | Its `stats.copied` | By the order above |
|-:|-:|-:|-:|-:|-:|
| 50,000 | 1 | 100,001 | 0.6 s | 817,180,120 | 0.06 s |
| 200,000 | 1 | 400,001 | 12 s | 13,079,520,619 | 0.3 s |
| 500,000 | 1 | 1,000,001 | 102 s | 81,753,301,709 | 0.7 s |
| 50,000 | 3 | 300,003 | 4 s | 2,255,243 | 0.5 s |
| 100,000 | 3 | 600,003 | 17 s | 4,510,796 | 1 s |

With three at a joint, each tie is a whole block. Little is copied then, so the slides that rule 5
allows aren't the whole story. A grid five joints wide shows it too, if its last joint is a hub that's
tied to one long edge instead: 400,000 unknowns took 0.8 s, and 1,600,000 took 15 s.

### For the owner to decide
These follow the rules as they're written, but could hurt a user. The worst is first.

1. **A small frame that's free to turn can get an answer, with no warning.** The known limit was for
   "a very large structure". Take `light_frame(bays, storeys, meter, false)` from bench/structures.stet,
   and put it on one pin with `hold(unknown => unknown < 2)`.
   - With 1 bay and 31 storeys in meters (192 unknowns), a planned solve gives a displacement of
     2e11 m. `elimination.solve` refuses it.
   - With 16 bays and 15 storeys in millimeters (816 unknowns), `elimination.solve` gives 5e12 mm. A
     planned solve refuses it.
   - Of the 800 sizes up to 20 by 40, 12 got through by a plan in meters, and 55 without one in
     millimeters. Should a solve also check that its answer balances the loads?
2. **The slow slides in NOTES.md also happen inside `elimination.solve`.** Take the bug's matrix, with
   the hub moved from first to last, and give no capacity. With n = 100,000 it takes 5 s. With
   n = 500,000 it takes 193 s, and copies 245 billion entries to add one million. By hand, a hemmed-in
   row of 320,000 entries took 81 s to gain as many, with most of the workspace free. Should rule 2
   still win at that price?
3. **An exact expected length doesn't make a long row quick to fill.** Setting 320,000 entries in
   falling order took 32 s, while `stats` showed nothing copied.
4. **A sound structure with a stiff link is refused.** A spring of 1 to the ground, and a link of 1e10
   beyond it, are singular at column 1. With 1e9 they're solved. A lower tolerance lets more of 1 through.
5. **A workspace that's been emptied may still ignore exact lengths.** In a workspace of 1,000, add six
   rows of one entry, each expecting 1,000, and finish them all. Then add 100 empty rows expecting 10,
   and fill them in turn. They get no room, and 25,372 entries are copied. Had the first six expected 5,
   none would be.
