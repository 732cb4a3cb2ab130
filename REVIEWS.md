# Reviews

## 2027-01-08, of 04c8c0b (after `--seeds`)
No bug found.

### For the owner to decide
Each of these was seen in the built program. The worst come first.

1. **README.md's command for a lost key can replace a good key with a random one.** If `sed` finds no
   options, the program gets only `--key`, picks a seed and exits with 0. With `sheet.html` mistyped
   for `sheets.html`, a set's keys.html became one SVG of an unrelated puzzle. There `sed` at least
   complains. Nothing warns if the sheet has no `data-options`, as older sheets haven't, or is cut
   short within them.
2. **Different sets share labels,** as README.md warns. `--seeds 12,3,40`, `--seeds 12,40,3` and
   `--seed 12 --count 3` each have another puzzle at `12-2`. So after a list is edited, keys that were
   printed earlier seem to match the new sheets, and don't.
3. **Two runs that save to the same files can part the sheet from its key,** as README.md warns. It
   happened in 4 of 300 pairs of runs started together, and both runs exited with 0.
4. **A repeat refuses the whole list,** which is the open question in NOTES.md. `--seeds 66,68` exits
   with 1 on the default board. In a mixed set, leaving one out, as README.md advises, can move other
   seeds to another grade, and so to puzzles that you haven't tried. Seed 3 is easy in `12,3,40,5`,
   and medium in `12,3,40`.
5. **A second `--seeds` silently replaces the first,** as a second `--seed` does.
   `--seeds 12,3 --seeds 40` makes a set of one.
6. **Some mistakes only show after the search.** With 100 seeds on 12 by 12, a missing folder for
   `--key` was reported after 70 s, and a last seed that was the same as the first after 53 s.

### What I tried
- **Puzzles:** 339 runs at all grades, from 1 by 1 to 20 by 20, and on strips up to 100 long. A
  separate solver checked the 278 puzzles for one answer, the grade and plainness, and their pictures
  for dots, stars, borders and colors. The other runs, all on tiny or narrow boards, exited with 1.
- **Sets:** 60 listed and counted sets, one of 100 puzzles, against each seed's run alone: order,
  mixed shares, repeats, the seed that's named, passing the largest seed, labels and remaking the
  keys. I looked at a set's sheets and keys in Chromium, and printed 100 keys, on 17 pages.
- **Size:** 100 by 16 easy took 81 s, and 40 by 40 hard took 148 s. Both passed the same checks. Of
  151 hard seeds on 20 by 20, the slowest took 29 s. On 100 by 6 hard, seed 4 took 75 s, where five
  others took 3 or 4 s.
- **Options:** 16 spellings of a seed, which `--seed` and `--seeds` treat alike, empty entries, 101
  entries, and options that clash.
- **Saving:** over 50 cases of links, folders, odd and long names, pipes and closed or full streams,
  and an interrupt while it waits for a pipe. No failed save changed a file. I didn't try a file that
  may be written but not read, since that needs another user.

## 2027-01-08, of 6de1d6d (a second look)
Two bugs, both in saving, and both rare. I found none in the puzzles or their pictures.

### Bugs
Before each, run `swirls --seed 3 --sheet s.svg --key k.svg`.

1. **The key is saved in place of the sheet, if it's sent to a descriptor that isn't open.**
   - Input: `swirls --seed 1 --sheet s.svg --key /dev/fd/5`, with only descriptors 0 to 2 open, as
     when a script leaves out its `5> k.svg`.
   - Right answer: exit with 3 and leave s.svg alone, since the key can't be saved (rule 8 in
     NOTES.md). It does so for descriptors 3, 4, 6, 7, 8 and 63, and if s.svg is new.
   - What it did: it exited with 0 and no warning, and s.svg was, byte for byte, seed 1's key. The old
     sheet is lost, and the file for visitors shows the answer (rule 5). With `--count 2`, the sheets'
     document likewise became the keys'.
   - `--key /dev/fd/3/s.svg` also put the key in s.svg, and then exited with 2, saying that "nothing
     was saved".
2. **One refused look at a file can leave it unsaved, in a run that exits with 0.** I saw this only
   by injecting the fault, which stands for a disk that denies access for a moment.
   - Input: `strace -o /dev/null -P k.svg -e inject=newfstatat:error=EACCES:when=8 swirls --seed 1
     --sheet s.svg --key k.svg`
   - Right answer: save both, or exit with 3 and change neither (rule 8). README.md excuses a fault at
     the very moment of replacing, but this one comes before anything is written.
   - What it did: it exited with 0 and no warning. s.svg was seed 1's sheet, and k.svg was still
     seed 3's key. The same fault on s.svg left the old sheet beside a new key.

### For the owner to decide
1. **Mixed sets on small boards work for minutes, and then give nothing.** With `--seed 1` on a busy
   machine, `--width 5 --height 5 --count 30 --grade mixed` exited with 1 after 353 s, with 26 found.
   Ten on 6 by 4 failed after 73 s. That follows the rule for giving up, but README.md doesn't say
   what a set needs. Thirty on 6 by 6 worked, in 33 s.
2. **Long boards print very small.** A side of 100 gets cells of under 2 mm on A4. A tall board is
   drawn no taller than a square one, so `--width 2 --height 100 --count 2` leaves much of each page's
   height unused, and its key is a thin strip on a large dark square.
3. **A disk fault can leave a hidden draft,** where README.md only says that a kill can. It happened
   for 20 of 674 injected errors. Each run exited with 3, and changed neither file.

### What I tried
- **Old seeds (rule 6):** 310 runs, up to 32 by 32, against a build of ea6ec8a, the first finished
  version. All gave the same exit code, printout and pictures, but for `data-options`.
- **Faults:** an I/O error, a denial and an interrupt at each system call from the line of options
  onward, with old files and with none, in 1011 runs. Interrupts stayed within README.md's limits.
- **Files and streams:** about 130 cases, with limits on file size and on open files, unopened
  descriptors, output redirected onto a saved file, another user's link and an old key of 2 GB.
  Standard output was also a socket, a terminal, a deleted file, a non-blocking pipe, or closed.
- **Paper:** I printed ten documents to PDF in Chromium, from 12 by 2 to 2 by 100, and looked at the
  rendered pages of five. I tried no other browser.
- **Search:** 2913 random seeds on boards of 5 to 11 a side all made a well-formed key, with no panic.
  100 by 16 hard took 113 s, 16 by 100 medium 218 s, and 40 by 40 medium 477 s.
