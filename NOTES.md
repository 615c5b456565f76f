# Notes

## Rules that must always hold
1. Every row keeps its number and its exact entries, in column order, however it or any other row is
   moved, and whatever lengths are expected.
2. A row with enough adjacent slack never goes to the end, however tiny that slack is, and whatever
   empty rows lie beside it. This wins over rule 5.
3. The whole workspace is compressed only when the cheaper choices fail and compression would make
   room.
4. I'm told that the workspace is full only when my entries really don't fit, counting the space
   that finished rows gave back, and then nothing has changed.
5. Copying stays low: given some spare room, it grows with the entries that I add, and not with
   their square, except where rule 2 forces a slide. That holds while short rows come and go beside
   a long one, and fill near the front of a long row, just ahead of the entries that it has lost,
   doesn't shift the rest. Both copying and time stay low in the order and the capacity that a plan
   chose. In my own order, whether it's given or kept, a hub may be slow (see README.md).
6. In a new workspace with slots for every row's expected length, adding the rows and filling each up
   to that length moves no row and copies nothing, in whatever order the entries come.
7. The workspace that elimination reports is enough to run it again, and one slot fewer isn't.
8. Given enough room, a solve's unknowns, or its failure, don't depend on the capacity, the processor
   or the number of cores. They're those of plain elimination, a column at a time, to the last bit.
   Without a plan, that's with README.md's rule for pivots. With one, it's of the renumbered system,
   with every pivot on the diagonal. -0 in the right side counts as 0.
9. I never get unknowns that rest on a pivot that's at most the tolerance times its scale (see
   README.md).
10. Imposing a movement by a huge number on the diagonal doesn't spoil the other unknowns. README.md
    says how huge it has to be.
11. A solve by a plan never needs more room than the plan said, and never leaves a larger factor.
12. A plan's order names each unknown exactly once, and each answer comes back under my own number.
13. A plan depends only on where entries are stored. Unless I give the order, its factor is never
    larger than with my own numbering, and on a tie my numbering is kept.
14. Planning stays quick on huge sparse systems, even where a few unknowns are tied to all the others.

## Other rules

### How a row grows
- The region is one run of numbered slots. The columns and the values are two arrays with the same
  slot numbers.
- Adjacent slack is the row's own and that of both of its neighbors in storage, added together. So a
  short row slides a long neighbor along even when going to the end would copy less. The free slots
  at the end count as the last row's slack, and those at the start are adjacent to the first row.
- A hemmed-in row that keeps being handed one free slot slides once for each new entry, however much
  room there is at the end. That happens when it loses its first entry for each that it gains at its
  end, or when short rows that already lie packed against it are finished one by one. A row of
  80,000 entries takes 2 s to gain as many that way. Rule 2 forces this.
- A new entry shifts those after it, or those before it if the row grows at its front. So setting
  80,000 entries in falling order takes 1 s.
- A new entry is in a row's first third if fewer than a third of the entries that the row had before
  the call come before it.
- A row that grows into the free slots just before it isn't counted in `stats`, as a borrow or as
  copying. It doesn't look past an empty row for those slots, and it takes another row's reserved slots there
  only if its own slack is too small.
- A compression keeps the rows' order. It shares up to half of the free space among the rows that
  have grown since they were added, in proportion to their sizes, and leaves the rest at the end.

### Where a new row begins
- A new row, or one that goes to the end, begins beyond the last row's reservation. If its entries don't fit
  there, it takes just the slots that it lacks from the end of that reservation.
- A new row gets as much of its reservation as there is at the end. Nothing is moved, compressed or refused
  to find the rest, and enlarging the workspace later doesn't add to it.
- A reservation is slack like any other, as far as rules 2 to 4 go, and what another row takes of it
  isn't given back. It stays in the same slots when its row loses entries or slides along. A row
  that goes to the end or gives up its place loses its reservation.
- Estimates that are far too high could have the workspace compressed every few rows, against rule 5.
  A compression counts as paid for once I've added entries for a quarter of the slots that were free.
  If a row gets a reservation and the next one comes before that, new rows get none until that one is paid for.
  Any compression that comes in the meantime has to be paid for instead.
- When a row of 32 entries or more runs out of slack or is slid aside, the first of the free slots at
  the end are kept clear: half of its size plus 4, but at most half of them. New rows begin beyond
  those, as far as they fit, until the longest such row is finished or a later compression comes.

### Empty rows
- A row that's empty keeps its place among the others until a growing row needs more than the slots
  up to the next row. The empty rows beside that row, after its next neighbor and at the end then
  give up their places, which copies nothing and isn't counted as a move. So do those among the rows
  that a compression packs. `layout()` lists them last.
- An empty row that has a reservation gives up its place only if its slots are needed, for the growing row's
  new entries or for a slide to gain half of that row's size besides. If just some of its slots are
  needed by the row before it, it begins later instead, which isn't counted as a move.
- A new row takes the places of the empty rows at the end that begin too late for it to follow them.
  That isn't counted as a borrow, and it then goes by the row that's left as the last.
- An empty row that has lost its place is treated as a new one. With no room at the end, its next
  entries compress the workspace, even if the slots that it emptied are free.

### Solving
- `needed` leaves out finished rows, and is counted after each column, even where several are
  eliminated together.
- A report's `stats` and `capacity` measure the run, and aren't part of the answer.
- A row whose entry in the pivot's column is a stored zero gets no fill from that step.
- A refused pivot is the same failure as a zero one, and no other pivot is tried. Running out of room
  at an earlier column is reported instead, and so is an entry that has overflowed in that column
  or an earlier one.
- The tolerance times the scale is rounded to an F64, like any product, before it's compared.
- An unknown can be -0, as when a total of 0 is divided by a negative pivot.
- An invalid tolerance is reported ahead of any other problem, even for an empty system.

### Plans
- In a planned solve, a missing diagonal entry starts as 0, and an earlier column may fill it in. So
  the rows (1, 1) and (1, missing) are unstable at unknown 1.
- An unstable unknown ranks as a refused pivot does, and "earlier" then goes by the plan's order.
- Planning refuses a matrix that isn't square ahead of a bad order. It accepts values that aren't
  finite, since it never reads them.
- A planned solve that's given no capacity may end with more slots than the plan's capacity, though
  it doesn't need them.
- The limit on the difference between (i, j) and (j, i), where i < j, is rounded as it's multiplied:
  1e-10 by the root for i, and that by the root for j. The tolerance for pivots has no effect on it.
