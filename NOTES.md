# Notes

## Rules that must always hold
1. Every cell belongs to one region, which is in one piece, holds its own dot and no other, and
   looks the same after a half turn around that dot.
2. A puzzle has exactly one answer, and the key shows that answer.
3. No board is mostly single cells and plain rectangles, either by its regions or by its area.
4. A puzzle is as hard as its grade says: that grade's reasoning solves it, and the grade below
   doesn't.
5. A visitor sees the dots and nothing that gives the answer away, and never has to read a word.
6. The same seed and options make the same puzzle, so a lost key can be made again. That holds from
   one version to the next, on every board of up to 1600 cells, so a change to the growth, the
   search or the solver has to leave what each seed makes alone.
7. No puzzle is printed or saved until its seed and options have been reported, or its set's have.
8. A run that can't save one of its pictures or documents changes neither file, and leaves no other
   behind, within the limits that README.md gives.
9. The options in a saved picture make that same picture again.
10. No two puzzles in a set are the same, even turned or mirrored, or if their seeds are listed.
11. A set is whole or absent, and each key answers the sheet with its label.
12. A set's line makes the same documents again, and each puzzle's own options make that puzzle
    alone. So, as in rule 6, a change has to leave which seeds a set takes alone.
13. Each puzzle in a listed set is the one that its seed makes alone, and they come in the order
    listed. No seed is tried that isn't in the list.
14. If a run exits with 0, each picture is where it was asked for, and nowhere else. So no name may
    lead to or through a descriptor that the program opened for itself.
15. Following README.md to remake a key gives that sheet's key, or changes nothing.

## Other rules
- A side that isn't from 1 to 100 is refused as a wrong option, before the cells are counted.
- A board that's exactly half plain is allowed. Any filled rectangle is plain, even a long bar.
- A region may surround another. No dot lies on the board's rim.
- Regions that share a side have different colors in the key.
- `--sheet` and `--key` name one file if they lead to it by any spelling or link. One stream can't
  take both either, even /dev/null.
- A link to a descriptor that isn't open looks like any missing folder. So if both options give the
  same name below such a link, they name one file, and the exit code is 2.
- The options are reported first, then the pictures are saved, and the dots are printed last. A
  failure stops the rest, even one to write to standard error.
- If both pictures go to streams, the sheet is sent first.
- With `--count`, seeds with no puzzle and repeats are counted apart. Only an accepted puzzle resets
  either count.
- A seed may be listed twice if a mixed set gives its places different grades, since it then makes
  different puzzles. At one grade it's a repeat like any other, and not a wrong option.
- The first seed at fault is the earliest in the list, whether it finds no puzzle or repeats one.
  The message gives the grade for its place, and never `mixed`.
- `--count 1` or a list of one seed is a set too, and saves HTML, whatever the files are called.
- Only a document's `html` element has `data-options`. Its pictures have none, so that the command
  which remakes one key from its sheet's file also remakes a set's keys.
- A label is centered just below its picture. Pages have no cutting marks.
