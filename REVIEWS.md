# Reviews

## 2027-01-08, of 04c8c0b (after `--seeds`)
No bug found.

### For the owner to decide
Each of these was seen in the built program. The worst come first.

1. **README.md's command for a lost key can replace a good key with a random one.** If `sed` finds no
   options, the program gets only `--key`, picks a seed and exits with 0. With `sheet.html` mistyped
   for `sheets.html`, a set's keys.html became one SVG of an unrelated puzzle. There `sed` at least
   complains. Nothing warns if the sheet has no `data-options`, as older sheets haven't, or is cut
   short within them.
2. **Different sets share labels,** as README.md warns. `--seeds 12,3,40`, `--seeds 12,40,3` and
   `--seed 12 --count 3` each have another puzzle at `12-2`. So after a list is edited, keys that were
   printed earlier seem to match the new sheets, and don't.
3. **Two runs that save to the same files can part the sheet from its key,** as README.md warns. It
   happened in 4 of 300 pairs of runs started together, and both runs exited with 0.
4. **A repeat refuses the whole list,** which is the open question in NOTES.md. `--seeds 66,68` exits
   with 1 on the default board. In a mixed set, leaving one out, as README.md advises, can move other
   seeds to another grade, and so to puzzles that you haven't tried. Seed 3 is easy in `12,3,40,5`,
   and medium in `12,3,40`.
5. **A second `--seeds` silently replaces the first,** as a second `--seed` does.
   `--seeds 12,3 --seeds 40` makes a set of one.
6. **Some mistakes only show after the search.** With 100 seeds on 12 by 12, a missing folder for
   `--key` was reported after 70 s, and a last seed that was the same as the first after 53 s.

### What I tried
- **Puzzles:** 339 runs at all grades, from 1 by 1 to 20 by 20, and on strips up to 100 long. A
  separate solver checked the 278 puzzles for one answer, the grade and plainness, and their pictures
  for dots, stars, borders and colors. The other runs, all on tiny or narrow boards, exited with 1.
- **Sets:** 60 listed and counted sets, one of 100 puzzles, against each seed's run alone: order,
  mixed shares, repeats, the seed that's named, passing the largest seed, labels and remaking the
  keys. I looked at a set's sheets and keys in Chromium, and printed 100 keys, on 17 pages.
- **Size:** 100 by 16 easy took 81 s, and 40 by 40 hard took 148 s. Both passed the same checks. Of
  151 hard seeds on 20 by 20, the slowest took 29 s. On 100 by 6 hard, seed 4 took 75 s, where five
  others took 3 or 4 s.
- **Options:** 16 spellings of a seed, which `--seed` and `--seeds` treat alike, empty entries, 101
  entries, and options that clash.
- **Saving:** over 50 cases of links, folders, odd and long names, pipes and closed or full streams,
  and an interrupt while it waits for a pipe. No failed save changed a file. I didn't try a file that
  may be written but not read, since that needs another user.
