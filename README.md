# Swirls Around Their Centers

This program makes puzzles for a planetarium to hand out. Its visitors speak many languages, so a
puzzle's sheet has no words: pictures teach the rule, and stars give the grade. Each sheet has a key
for the staff, which colors the answer like storms on a giant planet.

A puzzle is a grid with dots on it. The visitor divides the grid so that each region holds one dot,
and looks the same after a half turn around that dot. A dot may lie in a cell, on an edge or at a
corner. Every puzzle has exactly one answer.

## Printing sheets and keys
First build the program, in this folder. That takes the Stet compiler.

    stet build -o swirls

Then make a set. This one has thirty puzzles that go from easy to hard, with four sheets to a page.

    ./swirls --count 30 --grade mixed --seed 1 --per-page 4 --sheet sheets.html --key keys.html

It's silent until it has found all thirty, which takes ten seconds or more. Then it saves the two
files, and prints this, followed by the other 29 puzzles:

    --width 7 --height 7 --grade mixed --seed 1 --count 30 --paper a4 --per-page 4
    1: --width 7 --height 7 --grade easy --seed 1
    ┌───┬───┬───┬───┬───┬───┬───┐
    │   │ ● │   │   │   │   │   │
    ├───┼───┼───┼───●───┼───┼───┤
    │   │   │   │   │   │   │ ● │
    ├───┼───┼───┼───┼───┼───┼───┤
    │   │   │   │   │   │   │   │
    ├───┼───●───┼───┼───┼───●───┤
    │   │   │   │   │ ● │   │   │
    ├───┼───┼───┼───┼───┼───┼───┤
    │   │ ● │   │   │   │   │   │
    ├───┼───┼───┼───┼───┼───┼───┤
    │   │   │   │   │   │   │   │
    ├───┼───┼───┼─●─┼───┼───┼───┤
    │   │   │   │   │ ● │   │   │
    └───┴───┴───┴───┴───┴───┴───┘

The first line is the set's *recipe*, the options that make the same set again. It goes to standard
error. Standard output gets each puzzle's number, the recipe that makes it alone, and its dots.

Open sheets.html and keys.html in a browser, and print them with the default scale and margins. They
are laid out for A4, unless you add `--paper letter`. Cut each page of sheets in quarters. Keys go
six to a page, or one if a side is over 12. A sheet and its key bear the same label, such as `1-3`
for the third puzzle of the set that starts at seed 1.

For other puzzles, leave out `--seed`, and the program picks one at random. Keep the recipe or the
sheets' file, so that you can [make lost keys again](#making-a-lost-key-again).

**A mixed set needs a roomy board.** With seed 1, thirty on 5 by 5 gave up after over five minutes,
while thirty on 6 by 6 took 22 seconds.

## Making one puzzle
Without `--count` or `--seeds`, the program makes one puzzle, and saves its pictures as SVG files.

    ./swirls --width 6 --height 5 --grade easy --seed 5 --sheet sheet.svg --key key.svg

It prints the puzzle's recipe and its dots:

    --width 6 --height 5 --grade easy --seed 5
    ┌───┬───┬───┬───┬───┬───┐
    │ ● │   │   │   │   │   │
    ├───┼───┼─●─┼───┼───┼───┤
    │   │   │   │   │   │   │
    ├───┼───┼───┼───┼───●───┤
    │   │   │   │   │   │   │
    ├───┼───┼───┼───┼───┼───┤
    │   │ ● │   │ ● │   │ ● │
    ├───┼───┼───┼───┼───┼───┤
    │   ●   │   │   │   │   │
    └───┴───┴───┴───┴───┴───┘

## Options
You may leave out any option. With none, the program prints a random medium puzzle of 7 by 7.

| Option | Meaning |
|-|-|
| `--width`, `--height` | These give the cells across and down, from 1 to 100. The default is 7. A board may have at most 1600 cells, as 40 by 40 and 100 by 16 do. |
| `--grade` | The grade is `easy`, `medium` (the default) or `hard`. A set may also be `mixed`. |
| `--seed` | This number chooses the puzzle, or where a set starts. It's random if you leave it out. |
| `--sheet FILE` | This saves the sheet for visitors, as an SVG. A set's sheets are one HTML document. |
| `--key FILE` | This saves the answer, as an SVG. A set's keys are one HTML document. |
| `--count` | This makes a set of 1 to 100 puzzles. |
| `--seeds LIST` | This makes a set from 1 to 100 seeds, such as `12,3,40`, with no spaces. It can't be used with `--seed` or `--count`. |
| `--paper` | A set's paper is `a4` (the default) or `letter`. |
| `--per-page` | A set has 1 sheet to a page (the default), or it may have 4 if no side is over 12. |

An option that's given twice is a wrong option, even if its values agree. The program names it, and
stops before any search and with no file changed.

On a busy machine, a board of 7 by 7 usually takes a second or less. One of 20 by 20 takes about ten
seconds, and an unlucky seed a minute. One of 40 by 40 can take ten minutes.

| Exit code | Meaning |
|-|-|
| 1 | It found no puzzle, or not a whole set. A tiny board may have none. Where they're rare, as hard ones are on 7 by 4, another seed may find one. |
| 2 | An option is wrong, the board is too large, or `--sheet` and `--key` name one file. |
| 3 | It couldn't write something. |
| 141 | It printed the dots to a closed pipe. |

## Grades
The solver starts from the cells under the dots, and works in sweeps. In each, it finds the cells
that every dot can reach through opposite pairs. A cell that only one dot can reach goes to that
dot, and so does the opposite cell.
- ★ **Easy** takes a few sweeps: one on a board of under 32 cells, and one more each time that doubles.
- ★★ **Medium** takes more sweeps than that.
- ★★★ **Hard** also takes supposing that a cell belongs to a dot, and finding that it can't,
  because sweeps then leave a cell that no dot can reach.

## Choosing a set's puzzles
A mixed set goes from easy to hard in equal shares, and any puzzles that are left over go one each
to the easier grades. No set has the same puzzle twice, even turned or mirrored.

With `--count`, seeds are tried in order from `--seed`, and after the largest comes 0. One is skipped
if it finds no puzzle, or repeats an earlier one. At the third seed with no puzzle, or the hundredth
repeat, since the last puzzle that it took, the program saves nothing and exits with 1.

With `--seeds`, you choose the puzzles yourself:

    ./swirls --seeds 12,3,40 --sheet sheets.html --key keys.html

This set has one puzzle for each seed, in the order listed. Each is what its seed makes alone on that
board, at the grade for its place. A seed makes a different puzzle at each grade, so for a mixed set,
try it at the grade that its place will have.

The set is printed and saved like any other. Its recipe has the list in place of `--seed` and
`--count`, and its labels begin with the first seed: `12-1`, `12-2`, `12-3`. So two sets that begin
with the same seed share labels, even if their other puzzles differ. Keep their pages apart.

No listed seed is skipped, and no other is tried. If one finds no puzzle, or repeats an earlier one,
the program saves nothing, names the first such seed and exits with 1:

    swirls: seed 8 finds no easy puzzle of 1 by 1
    swirls: seed 3 repeats the puzzle of seed 1

Different seeds can make the same puzzle, even on 7 by 7. If two do, leave one of them out.

## Making a lost key again
If you kept the recipe, run the program with it and `--key`. Otherwise you need the sheet's file. A
printed label isn't enough, since it doesn't give the count, which decides a mixed set's grades.

Every saved file carries its recipe, even if its seed was random. It's in an attribute of the
outermost `svg` element, or of a set's `html` element, and isn't drawn:

    data-options="--width 7 --height 7 --grade medium --seed 1"

This command reads the recipe from a set's sheets, and makes their keys:

    line=$(sed -n 's/.*data-options="\([^"]*--seed[^"]*\)".*/\1/p' sheets.html); : "${line:?found no whole data-options}" && ./swirls $(echo "$line") --key keys.html

This one does the same for a single sheet:

    line=$(sed -n 's/.*data-options="\([^"]*--seed[^"]*\)".*/\1/p' sheet.svg); : "${line:?found no whole data-options}" && ./swirls $(echo "$line") --key key.svg

If the sheet is missing, has no recipe or is cut short within it, either command says so, fails and
changes no file. Don't leave out their check, since `--key` with no other option picks a random seed.

## What is proved, and what is only tested
The search only proposes a puzzle. Each one is then checked, by a solver that's given only the dots.

These things are **proved of every puzzle,** alone or in a set:
- In its answer, every cell belongs to one connected region, which holds its own dot and matches
  itself after a half turn.
- It has no other answer.
- Single cells and filled rectangles are at most half of its regions, and cover at most half of the
  board.
- It has the width, the height and the grade that the search was asked for.
- Its grade's reasoning fills the board, and never gives a cell to the wrong dot. No lower grade's
  reasoning fills it. That's about the steps under Grades, and a visitor may know other tricks.

src/rules.stet and src/grades.stet state these rules, separately from the code that checks them.

These are **proved of every set:**
- No two of its puzzles are the same, even turned or mirrored.
- It's whole: nothing is printed or saved until the search has as many puzzles as it was asked for.
- Each puzzle is the one that its seed makes alone, on that board and at that grade.
- With `--seeds`, those seeds are the ones listed, in that order. No other seed is tried, even in a
  run that fails.

These are **proved of every run:**
- No puzzle is printed or saved until its recipe, or its set's, has been written to standard error.
- No search starts on a board of over 1600 cells.
- Saving skips no picture that it's given: it only succeeds if a write of each one has. That the
  right picture then lies at each name, and nowhere else, is only tested.

The proofs don't cover turning your options into the size, grade, count and seeds that the search is
asked for. Nor do they cover what the recipes, the printout, the pictures and the files show. They
don't say that the search finds a puzzle, ends, or never crashes.

It's **checked at run time** that no two dots are in the same place, and that none is on the rim.

The rest is **only tested:**
- The search finds a puzzle, and its arms curl.
- The printout, the sheet and the key show the dots that were made, and the key's borders, colors
  and clouds show their answer. The tests read all three back, on wide and tall boards. They read
  the SVG's shapes, and not its pixels.
- The sheet shows no words, and nothing that gives the answer away. The stars show the grade, and
  neighbors in the key differ in color. The clouds spiral the way that their region's arms curl.
- A seed makes the puzzle that it always has. test/stable_seeds.sh records 76 puzzles, so a change
  that only affects rarer cases could get past it.
- The recipe gives the puzzle's size, grade and seed. A single picture carries it, and it makes the
  same picture again.
- The first two examples print what this page shows. The two commands for a lost key make that
  sheet's key, or change nothing, in sh and in bash. The tests read all four from this page.
- Both pictures are saved or no file changes. The tests try pairs of good and bad names, a full
  disk, a fault at each step of saving, and real streams. test/disk_faults.py fails each system call
  on a file in turn, if strace is installed, and looks for drafts that are left.
- A descriptor that you didn't open is refused. The tests try ten or so, by several spellings.
- A set has as many puzzles as your options and its recipe say.
- `--count` takes the right seeds and gives up when it should, and a mixed set has the right grades.
- The list in `--seeds` is read correctly and only refused for a fault, and the right seed is named.
- In a set's documents, each key answers the sheet with its label, each picture has the shapes that
  it has alone, and the set's recipe makes both again.
- The pages have the right number and size, and their pictures and labels lie where they should.
  test/page_layout.py measures them in Chromium, if it's installed, and in no other browser.
- The options and the exit codes are as this page says, a picture can be sent to standard output,
  and a board of 1600 cells is accepted.

The tests also compare the solver with a search of every division on small boards, and with a plain
model of the grades on boards of up to 128 cells.

To check all this, run `stet prove --thorough` and then `stet test --thorough --scripts`. Each
module's tests are beside it in src/, and those of the whole command are in src/command/. The scripts
in test/ run the built program. So do the slower ones in slow/, which you run by hand with its path
in `PROGRAM`. NOTES.md has the rules that a change has to keep.

## Saving, and its limits
These rules hold for a single puzzle's two pictures, and for a set's two documents.

The sheet and the key replace any old files together. If either can't be saved, the program exits
with 3, and both files are as they were, or still absent. If both options name one file, it exits
with 2, and that file is as it was. If only printing the dots fails, both pictures stay saved.

A picture that's saved to /dev/stdout is printed in place of the dots. A picture that goes to a
stream, such as standard output or a pipe, can't be taken back. It's sent once the other picture's
file is ready to be saved. If sending fails, even at a closed pipe, the program exits with 3, and
doesn't save that file.

A name such as /dev/fd/5 needs you to open that descriptor, as with `5> key.svg`. If a name leads to
or through one that you didn't open, the program exits with 3, names it, and saves and sends nothing.

There are a few rare limits:
- A kill or a disk fault at the very moment of replacing may still part the two. So may two runs
  that save to the same files at that moment.
- A kill while it saves, or waits for a stream, may leave a hidden draft beside a file, whose name
  ends in `.saving~`. After any other failure the program removes its drafts. But one may stay if
  the disk fails during that removal, or fails to close the old file. The next save of that file
  removes it.
- If the system only refuses the second file as it's replaced, the first is put back from a copy.
  That can't be done for a file that you may write but not read. Nor can it for a stream, so check
  the exit code before you use a picture that was sent to one.
- A file that's named through an open folder's descriptor, as in /dev/fd/5/key.svg, can only be the
  key beside a sheet's file. It's written in place, so a failure can leave it cut short.
