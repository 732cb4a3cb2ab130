#!/usr/bin/env python3
# Runs README.md's first two examples, as it prints them, with the built program, $PROGRAM.
from workplace import README_BLOCKS, README_LINKS, expect, run

starts = [at for at, block in enumerate(README_BLOCKS) if block.startswith("./swirls")]
for at, names, count in [
    (starts[0], {"sheets.html", "keys.html"}, 30),
    (starts[1], {"sheet.svg", "key.svg"}, 1),
]:
    command, shown = README_BLOCKS[at : at + 2]
    outcome = run(command, {}, README_LINKS)
    expect(outcome.code == 0 and outcome.files.keys() == names, command, outcome)

    # The block after the command shows the recipe and the first puzzle.
    puzzles = outcome.output.decode().rstrip("\n").split("\n\n")
    expect(len(puzzles) == count and f"{outcome.errors}{puzzles[0]}\n" == shown, command, outcome)
