#!/usr/bin/env python3
# Runs README.md's commands for a lost key, as it prints them, with the built program, $PROGRAM.
import re
from workplace import README_BLOCKS, README_LINKS, expect, run

SMALL = "--width 6 --height 5 --grade easy"
MIXED = "--grade mixed --paper letter --per-page 4"


# Returns the one block of commands that reads data-options from this file.
def command_for(sheet):
    [command] = [block for block in README_BLOCKS if "data-options" in block and sheet in block]
    return command


def expect_refused(command, files, shell):
    outcome = run(command, files, README_LINKS, shell)
    expect(outcome.code != 0 and outcome.files == files, command, outcome)
    expect("data-options" in outcome.errors, command, outcome)


def make(options, sheet, key):
    return run(f"./swirls {options} --sheet {sheet} --key {key}", {}, README_LINKS).files


# These take longer to make, so each is only remade once.
for options, sheet, key in [
    ("--seed 1", "sheet.svg", "key.svg"),
    (f"{MIXED} --seed 1 --count 5", "sheets.html", "keys.html"),
    (f"{MIXED} --seeds 1,2,3,4,5", "sheets.html", "keys.html"),
]:
    made, command = make(options, sheet, key), command_for(sheet)
    outcome = run(command, {sheet: made[sheet]}, README_LINKS, "sh")
    expect(outcome.code == 0 and key in made and outcome.files == made, command, outcome)

for options, sheet, key in [
    ("--seed 5", "sheet.svg", "key.svg"),
    ("--seed 5 --count 2 --paper letter", "sheets.html", "keys.html"),
    ("--seeds 18,5 --per-page 4", "sheets.html", "keys.html"),
]:
    made = make(f"{SMALL} {options}", sheet, key)
    command, whole = command_for(sheet), made[sheet]
    attribute = re.search(rb'data-options="[^"]*"', whole)
    before, after = whole[: attribute.start()], whole[attribute.end() :]

    for shell in ["sh", "bash"]:
        # A sheet with all of its options makes its own key, whether the old one is there or not.
        for files in [{sheet: whole}, {sheet: whole[: attribute.end()], key: b"old key\n"}]:
            outcome = run(command, files, README_LINKS, shell)
            expected = {**files, key: made[key]}
            expect(outcome.code == 0 and outcome.files == expected, command, outcome)

        # Any other changes nothing, and the command says why.
        expect_refused(command.replace(sheet, "mistyped"), made, shell)
        expect_refused(command, {}, shell)
        others = [b"", b'data-options=""', b'data-options=" "', b'data-options="--width 6"']
        cut_short = [whole[:size] for size in range(attribute.start(), attribute.end())]
        for damaged in [b"", *(before + other + after for other in others), *cut_short]:
            expect_refused(command, {**made, sheet: damaged}, shell)

        # What a good sheet left in the shell isn't used for the next.
        twice = command + command.replace(sheet, "mistyped").replace(key, "other")
        expect_refused(twice, made, shell)
