# Notes

## Open questions about the spec
- **What is "adjacent slack"?** It's taken in its widest sense: the row's own slack and that of both
  of its neighbors in storage, added together. So a short row slides a long neighbor along even
  when going to the end would copy less. An empty row doesn't count as a neighbor.
- **Does an empty row have adjacent slack?** Only while it has a place. It can lose that to a row
  that grows or to a compression (see "Other rules"), and its next entries then go at the end, as a
  new row's do. With no room there, that compresses the workspace, even if the slots that the row
  emptied are still free. Keeping every place would cost a walk over the empty rows for each move.
- **Which wins, low copying or never going to the end?** The second, since the spec states it as an
  absolute. A hemmed-in row that keeps being handed one free slot, as when it loses its first entry
  for each that it gains at its end, or when short rows beside it keep being finished, slides once
  for each new entry, however much room there is at the end. A row of 80,000 entries takes 2 s to
  gain as many that way. The alternative is to let a row go to the end when its adjacent slack is
  tiny for its size.
- **Does "copying" include shifting entries within a row?** A row is contiguous and in order, so a
  new entry shifts those after it, or those before it if the row grows at its front. That isn't
  counted in `stats`, and setting 80,000 entries in falling order takes 1 s. Keeping slack at a
  row's front would cure that case, but not entries in the middle.
- **Should a nearly singular matrix be refused?** Only a pivot of exactly zero is. Two springs of
  stiffness 0.1 and 0.3 with no support get displacements of 1.8e16, and no failure. The alternative
  is a tolerance, which would also refuse some sound matrices that are badly scaled.
- **What is "one region"?** It's one run of numbered slots, and a slot holds a column and a value.
  The columns and the values are two arrays with the same slot numbers, and aren't interleaved.
- **What is the workspace that elimination "actually needed"?** It's the smallest capacity with
  which the same call succeeds. Finished rows have left the workspace, so they're counted apart.
  It's counted after each column, even where several columns are eliminated together.
- **Are a report's `stats` and `capacity` part of the answer?** They're taken to measure the run, so
  they changed when elimination was tuned: rows now move less, and a capacity that's left to the
  package may be enlarged at other moments. The unknowns, the rest of the report and each failure
  are what they were.

## Rules that must always hold
1. Every row keeps its exact entries, in column order, however it or any other row is moved.
2. A row with enough adjacent slack never goes to the end, whatever empty rows lie beside it.
3. The whole workspace is compressed only when the cheaper choices fail and compression would make
   room.
4. I'm told that the workspace is full only when my entries really don't fit, counting the space
   that finished rows gave back, and then nothing has changed.
5. Copying stays low: given some spare room, it grows with the entries that I add, and not with
   their square. The exceptions are in the open questions above: where rule 2 forces a slide, and
   the shifting within a row. Fill near the front of a long row, just ahead of the entries that it
   has lost, doesn't shift the rest.
6. The workspace that elimination reports is enough to run it again, and one slot fewer isn't.
7. The unknowns are those of plain elimination, a column at a time, to the last bit. They don't
   depend on the capacity, the processor or the number of cores.

## Other rules
- A compression keeps the rows' order. It shares up to half of the free space among the rows that
  have grown since they were added, in proportion to their sizes, and leaves the rest at the end.
- The free slots at the end count as the last row's slack, and those at the start as slack that's
  adjacent to the first row.
- A row that grows into the free slots just before it isn't counted in `stats`, as a borrow or as
  copying. It doesn't look past an empty row for those slots.
- A row that's empty keeps its place among the others until a growing row needs more than the slots
  up to the next row. The empty rows beside that row, after its next neighbor and at the end then
  give up their places, which copies nothing and isn't counted as a move. So do those among the rows
  that a compression packs. `layout()` lists them last.
- Of two pivots of equal magnitude, the one in the earlier row is used. A row whose entry in the
  pivot's column is a stored zero gets no fill from that step.
