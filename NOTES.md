# Notes

## Open questions about the spec
- **What is "adjacent slack"?** It's taken in its widest sense: the row's own slack and that of both
  of its neighbors in storage, added together. So a short row slides a long neighbor along even
  when going to the end would copy less.
- **Which wins, low copying or never going to the end?** The second, since the spec states it as an
  absolute. A hemmed-in row that keeps being handed one free slot, as when it loses its first entry
  for each that it gains, slides once for each new entry, however much room there is at the end.
- **What is "one region"?** It's one run of numbered slots, and a slot holds a column and a value.
  The columns and the values are two arrays with the same slot numbers, and aren't interleaved.
- **What is the workspace that elimination "actually needed"?** It's the smallest capacity with
  which the same call succeeds. Finished rows have left the workspace, so they're counted apart.

## Rules that must always hold
1. Every row keeps its exact entries, in column order, however it or any other row is moved.
2. A row with enough adjacent slack never goes to the end.
3. The whole workspace is compressed only when the cheaper choices fail and compression would make
   room.
4. I'm told that the workspace is full only when my entries really don't fit, counting the space
   that finished rows gave back, and then nothing has changed.
5. Copying stays low: given some spare room, it grows with the entries that I add, and not with
   their square. The one exception is the open question above, where rule 2 forces a slide.
6. The workspace that elimination reports is enough to run it again, and one slot fewer isn't.
