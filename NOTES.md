# Notes

## Rules that must always hold
1. Every cell belongs to one region, which is in one piece, holds its own dot and no other, and
   looks the same after a half turn around that dot.
2. A puzzle has exactly one answer, and its key shows that answer. In a set, that's the key with
   the sheet's label.
3. No board is mostly single cells and plain rectangles, either by its regions or by its area.
   Exactly half is allowed. Any filled rectangle is plain, even a long bar.
4. A puzzle is as hard as its grade says: that grade's reasoning solves it, and the grade below
   doesn't.
5. A visitor sees the dots and nothing that gives the answer away, and never has to read a word.
6. A lost key can always be made again. The recipe that a run reports or saves makes the same
   pictures or documents again, and that of a puzzle in a set makes that puzzle alone. Following
   README.md gives that sheet's key, or changes nothing. A recipe makes the same puzzles from one
   version to the next, on every board of up to 1600 cells. So a change to the growth, the search
   or the solver has to leave alone what each seed makes, and which seeds a set takes.
7. No puzzle is printed or saved until its recipe has been reported, or its set's has.
8. Saving is all or nothing, within the limits that README.md gives. If a run exits with 0, each
   picture or document is where it was asked for, and nowhere else, so no name may lead to or
   through a descriptor that the program opened for itself. A run that can't save one of them
   changes neither file, and leaves no other behind.
9. A set is whole or absent. No two of its puzzles are the same, even turned or mirrored, or if
   their seeds are listed.
10. A listed set has the puzzles that its seeds make alone, in the order listed. No other seed is
    tried.

## Other rules
- A region may surround another.
- A side that isn't from 1 to 100 is refused as a wrong option, before the cells are counted.
- The recipe is reported first, then the pictures are saved, and the dots are printed last. A
  failure stops the rest, even one to write to standard error.
- `--sheet` and `--key` name one file if they lead to it by any spelling or link, and one stream
  can't take both either, even /dev/null. The same name in a missing folder is one file too, so it
  exits with 2 and not 3. A link to a descriptor that isn't open looks like such a folder.
- If both pictures go to streams, the sheet is sent first.
- A seed may be listed twice if a mixed set gives its places different grades, since it then makes
  different puzzles. At one grade it's a repeat like any other, and not a wrong option.
- The message for a listed seed that finds no puzzle gives the grade for its place, and never `mixed`.
- `--count 1` or a list of one seed is a set too, and saves HTML, whatever the files are called.
- A document's pictures have no `data-options` of their own, so the only recipe in it is the set's.
- A label is centered just below its picture. Pages have no cutting marks.
