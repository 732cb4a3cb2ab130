# Notes

## Open questions
- Does "mostly single cells and plain rectangles" count regions or area? The program rejects a board
  if it's true either way.
- The spec gives no sizes or grades. A side may be up to 100 cells, which is well past what can be
  made in reasonable time: 100 by 100 hadn't finished after half an hour. Are such boards wanted,
  or should they be refused? The three grades follow the solver, and haven't been tried on visitors.
- May a later version retune the growth? Rule 6 takes it that it may not, since the keys of sheets
  in use could no longer be made.
- Should a sheet carry its seed? Today it's only on standard error, so that a visitor has nothing
  to read, and a lost key can't be made again unless someone kept that line.

## Rules that must always hold
1. Every cell belongs to one region, which is in one piece, holds its own dot and no other, and
   looks the same after a half turn around that dot.
2. A puzzle has exactly one answer, and the key shows that answer.
3. No board is mostly single cells and plain rectangles.
4. A puzzle is as hard as its grade says: that grade's reasoning solves it, and the grade below
   doesn't.
5. A visitor sees the dots and nothing that gives the answer away, and never has to read a word.
6. The same seed and options make the same puzzle, so a lost key can be made again. That holds from
   one version to the next, so a change to the growth, the search or the solver has to leave what
   each seed makes alone.
7. No puzzle is printed or saved until its seed and options have been reported.
8. A run that can't save one of its pictures changes neither file, and leaves no other behind,
   within the limits that README.md gives.

## Other rules
- A board that's exactly half plain is allowed. Any filled rectangle is plain, even a long bar.
- A region may surround another. No dot lies on the board's rim.
- Regions that share a side have different colors in the key.
- `--sheet` and `--key` name one file if they lead to it by any spelling or link. One stream can't
  take both either, even /dev/null.
- The options are reported first, then the pictures are saved, and the dots are printed last. A
  failure stops the rest, even one to write to standard error.
- If both pictures go to streams, the sheet is sent first.
