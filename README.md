# Swirls Around Their Centers

Makes wordless region puzzles. Divide the grid so that each region holds one dot, and looks the same
after a half turn around that dot. A dot may lie in a cell, on an edge or at a corner.

    stet build -o swirls
    ./swirls
    ./swirls --width 10 --height 10 --grade hard --seed 7 --sheet sheet.svg --key key.svg

It prints the dots, and on standard error the options that make the same puzzle again.

| Option | Meaning |
|-|-|
| `--width`, `--height` | Cells across and down, from 1 to 100. The default is 7. |
| `--grade` | `easy`, `medium` (the default) or `hard`. |
| `--seed` | Chooses the puzzle. It's random if left out. |
| `--sheet FILE` | Saves an SVG for visitors, with the grade in stars and the rule in pictures. |
| `--key FILE` | Saves the answer as an SVG, with each region a storm on a giant planet. |

Boards from 5 by 5 to 20 by 20 take a few seconds at most. One of 40 by 40 takes one to three
minutes, and larger ones far longer. It exits with 1 if it finds no puzzle, as on a tiny board, with
2 for a wrong option, and with 3 if it can't write.

## Grades
The solver works in sweeps. In each, it finds the cells that every dot can reach through opposite
pairs, and gives away those that only one dot can reach.
- ★ **Easy** takes a few sweeps: one on a board of under 32 cells, and one more each time that doubles.
- ★★ **Medium** takes more sweeps than that.
- ★★★ **Hard** also takes supposing that a cell belongs to a dot, and finding that it can't.

## How sure it is
**Checked on every puzzle,** by a solver that's given only the dots. The maker is proved to return
no puzzle that fails, and the solver is proved to pass a puzzle only if:
- In its answer, every cell belongs to one connected region, which holds its own dot and matches
  itself after a half turn.
- No other division does that.

src/rules.stet states those two rules. Every puzzle is also checked for having the grade that was
asked for, and for not being mostly single cells and rectangles.

**Only tested:** how grades and plain shapes are judged, that the search finds a puzzle, that a seed
repeats it, and that the printout, the sheet and the key show what was made. On small boards, the
tests also compare the solver with a search of every division.
