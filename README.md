# Swirls Around Their Centers

Makes wordless region puzzles. Divide the grid so that each region holds one dot, and looks the same
after a half turn around that dot. A dot may lie in a cell, on an edge or at a corner.

    stet build -o swirls
    ./swirls
    ./swirls --width 10 --height 10 --grade hard --seed 7 --sheet sheet.svg --key key.svg

It prints the dots, and on standard error the options that make the same puzzle again. A picture
that's saved to /dev/stdout is printed in place of the dots.

| Option | Meaning |
|-|-|
| `--width`, `--height` | Cells across and down, from 1 to 100. The default is 7. A board may have at most 1600 cells, as 40 by 40 and 100 by 16 do. |
| `--grade` | `easy`, `medium` (the default) or `hard`. A set may also be `mixed`. |
| `--seed` | Chooses the puzzle. It's random if left out. |
| `--sheet FILE` | Saves an SVG for visitors, with the grade in stars and the rule in pictures. |
| `--key FILE` | Saves the answer as an SVG, with each region a storm on a giant planet. |
| `--count` | Makes a set of 1 to 100 puzzles. `--sheet` and `--key` then each save one HTML document. |
| `--seeds LIST` | Makes a set from 1 to 100 seeds, such as `12,3,40`, with no spaces. It can't be used with `--seed` or `--count`. |
| `--paper` | A set's paper: `a4` (the default) or `letter`. |
| `--per-page` | A set's sheets to a page: 1 (the default), or 4 if no side is over 12. |

An option that's given twice is a wrong option, even if its values agree. The command names it and
exits with 2, before any search and with no file changed.

On a busy machine, a board of 7 by 7 usually takes a second or less. One of 20 by 20 takes about ten
seconds, and an unlucky seed a minute. One of 40 by 40 can take ten minutes.

It exits with 1 if it finds no puzzle. A tiny board may have none, and where they're rare, as hard
ones are on 7 by 4, another seed may find one. It exits with 2 for a wrong option or a board that's
too large, with 3 if it can't write, and with 141 if it prints the dots to a closed pipe.

## Printing a set
    ./swirls --count 30 --grade mixed --seed 1 --per-page 4 --sheet sheets.html --key keys.html

Open each file in a browser and print it on the paper that you chose, with the default scale and
margins. With `--per-page 4`, cut each page in quarters. Keys go six to a page, or one if a side is
over 12. A sheet and its key bear the same label, such as `1-3` for the third puzzle of the set that
starts at seed 1.

Standard error gets the set's line, and standard output gets each puzzle's number, the options that
make it alone, and its dots. Each document's `html` element carries the set's line as
`data-options`, so this makes lost keys again:

    line=$(sed -n 's/.*data-options="\([^"]*--seed[^"]*\)".*/\1/p' sheets.html); : "${line:?found no whole data-options}" && ./swirls $(echo "$line") --key keys.html

Keep that line or a file, since a label doesn't give the count, which decides a mixed set's grades.
They go from easy to hard in equal shares, and any left over go one each to the easier grades.

With `--count`, seeds are tried in order from `--seed`, and after the largest comes 0. One is skipped
if it finds no puzzle, or repeats an earlier one, even turned or mirrored. At the third seed with no
puzzle, or the hundredth repeat, since the last puzzle that it took, the command saves nothing and
exits with 1. It prints nothing until it has found the whole set.

## Choosing a set's seeds
    ./swirls --seeds 12,3,40 --sheet sheets.html --key keys.html

This set has one puzzle for each seed, in the order listed. Each is what its seed makes alone on that
board, at the grade for its place. A seed makes a different puzzle at each grade, so for a mixed set,
try it at the grade that its place will have.

The set is printed, saved and made again like any other. Its line has the list in place of `--seed`
and `--count`, and its labels begin with the first seed: `12-1`, `12-2`, `12-3`. So two sets that
begin with the same seed share labels, even if their other puzzles differ. Keep their pages apart.

No listed seed is skipped, and no other is tried. If one finds no puzzle, or repeats an earlier one,
even turned or mirrored, the command saves nothing, names the first such seed and exits with 1:

    swirls: seed 8 finds no easy puzzle of 1 by 1
    swirls: seed 3 repeats the puzzle of seed 1

Different seeds can make the same puzzle, even on 7 by 7. If two do, leave one of them out.

## Saving
These rules hold for a set's two documents too.

The sheet and the key replace any old files together. If either can't be saved, the command exits
with 3, and both files are as they were, or still absent. If both options name one file, it exits
with 2, and that file is as it was. If only printing the dots fails, both pictures stay saved.

A picture that goes to a stream, such as standard output or a pipe, can't be taken back. It's sent
once the other picture's file is ready to be saved. If sending fails, even at a closed pipe, the
command exits with 3, and doesn't save that file.

A name such as /dev/fd/5 needs you to open that descriptor, as with `5> key.svg`. If a name leads to
or through one that you didn't open, the command exits with 3, names it, and saves and sends nothing.

There are limits:
- A kill or a disk fault at the very moment of replacing may still part the two. So may two runs
  that save to the same files at that moment.
- A kill while it saves, or waits for a stream, may leave a hidden draft beside a file, whose name
  ends in `.saving~`. After any other failure the command removes its drafts. But one may stay if
  the disk fails during that removal, or fails to close the old file. The next save of that file
  removes it.
- If the system only refuses the second file as it's replaced, the first is put back from a copy.
  That can't be done for a file that you may write but not read. Nor can it for a stream, so check
  the exit code before you use a picture that was sent to one.
- A file that's named through an open folder's descriptor, as in /dev/fd/5/key.svg, can only be the
  key beside a sheet's file. It's written in place, so a failure can leave it cut short.

## Making a lost key again
A single picture carries the options that made it, even if its seed was random. They're in an
attribute of its outermost `svg` element, which isn't drawn:

    data-options="--width 7 --height 7 --grade medium --seed 1"

So anyone who has the sheet's file can make its key:

    line=$(sed -n 's/.*data-options="\([^"]*--seed[^"]*\)".*/\1/p' sheet.svg); : "${line:?found no whole data-options}" && ./swirls $(echo "$line") --key key.svg

If the sheet is missing, has no options or is cut short within them, this command says so, fails and
changes no file. So does the one for a set. Don't leave out their check, since `--key` with no other
option picks a random seed.

## Grades
The solver starts from the cells under the dots, and works in sweeps. In each, it finds the cells
that every dot can reach through opposite pairs. A cell that only one dot can reach goes to that
dot, and so does the opposite cell.
- ★ **Easy** takes a few sweeps: one on a board of under 32 cells, and one more each time that doubles.
- ★★ **Medium** takes more sweeps than that.
- ★★★ **Hard** also takes supposing that a cell belongs to a dot, and finding that it can't,
  because sweeps then leave a cell that no dot can reach.

## How sure it is
The search only proposes a puzzle. Each one is then checked, by a solver that's given only the dots.

**Proved,** of every puzzle, alone or in a set:
- In its answer, every cell belongs to one connected region, which holds its own dot and matches
  itself after a half turn.
- It has no other answer.
- Single cells and filled rectangles are at most half of its regions, and cover at most half of the
  board.
- It has the width, the height and the grade that the search was asked for.
- Its grade's reasoning fills the board, and never gives a cell to the wrong dot. No lower grade's
  reasoning fills it. That's about the steps under Grades, and a visitor may know other tricks.

src/rules.stet and src/grades.stet state these rules, separately from the code that checks them.

**Proved,** of every set:
- No two of its puzzles are the same, even turned or mirrored.
- It's whole: nothing is printed or saved until the search has as many puzzles as it was asked for.
- Each puzzle is the one that its seed makes alone, on that board and at that grade.
- With `--seeds`, those seeds are the ones listed, in that order. No other seed is tried, even in a
  run that fails.

**Proved,** of every run:
- No puzzle is printed or saved until its line of options, or its set's, has been written to standard
  error.
- No search starts on a board of over 1600 cells.
- Saving skips no picture that it's given: it only succeeds if a write of each one has. That the
  right picture then lies at each name, and nowhere else, is only tested.

The proofs don't cover turning your options into the size, grade, count and seeds that the search is
asked for. Nor do they cover what the lines of options, the printout, the pictures and the files
show. They don't say that the search finds a puzzle, ends, or never crashes.

**Checked at run time:** no two dots are in the same place, and none is on the rim.

**Only tested:**
- The search finds a puzzle, and its arms curl.
- The printout, the sheet and the key show the dots that were made, and the key's borders, colors
  and clouds show their answer. The tests read all three back, on wide and tall boards. They read
  the SVG's shapes, and not its pixels.
- The sheet shows no words, and nothing that gives the answer away. The stars show the grade, and
  neighbors in the key differ in color. The clouds spiral the way that their region's arms curl.
- A seed makes the puzzle that it always has. test/stable_seeds.sh records 76 puzzles, so a change that
  only affects rarer cases could get past it.
- The line of options gives the puzzle's size, grade and seed. A single picture carries that line,
  and it makes the same picture again.
- The two commands above for a lost key make that sheet's key, or change nothing. The tests read
  them from this page, and run them in sh and bash.
- Both pictures are saved or no file changes. The tests try pairs of good and bad names, a full
  disk, a fault at each step of saving, and real streams. test/disk_faults.py fails each system call on a
  file in turn, if strace is installed, and looks for drafts that are left.
- A descriptor that you didn't open is refused. The tests try ten or so, by several spellings.
- A set has as many puzzles as your options and its line say.
- Which seeds `--count` takes, when it gives up, and a mixed set's grades.
- Reading the list in `--seeds`, that it's only refused for a fault, and which seed is then named.
- In a set's documents, each key answers the sheet with its label, each picture has the shapes that
  it has alone, and the set's line makes both again.
- The pages' number and size, and where their pictures and labels lie. test/page_layout.py measures them
  in Chromium, if it's installed, and in no other browser.
- The options, the exit codes, printing a picture, and that a board of 1600 cells is accepted.

The tests also compare the solver with a search of every division on small boards, and with a plain
model of the grades on boards of up to 128 cells.
