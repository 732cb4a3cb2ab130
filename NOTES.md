# Notes

## Open questions
- Does "mostly single cells and plain rectangles" count regions or area? The program rejects a board
  if it's true either way.

## Rules that must always hold
1. Every cell belongs to one region, which is in one piece, holds its own dot and no other, and
   looks the same after a half turn around that dot.
2. A puzzle has exactly one answer, and the key shows that answer.
3. No board is mostly single cells and plain rectangles.
4. A puzzle is as hard as its grade says: that grade's reasoning solves it, and the grade below
   doesn't.
5. A visitor sees the dots and nothing that gives the answer away, and never has to read a word.
6. The same seed and options make the same puzzle, so a lost key can be made again.
