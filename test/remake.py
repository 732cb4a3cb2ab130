#!/usr/bin/env python3
# Runs README.md's commands for a lost key, just as it prints them, with the built program, $PROGRAM.
import os, re
from pathlib import Path
from workplace import SWIRLS, expect, run

README = (Path(__file__).resolve().parent.parent / "README.md").read_text()
LINKS = {"swirls": os.environ["PROGRAM"]}


# Returns the one block of commands that reads data-options from this file.
def command_for(sheet):
    blocks = re.findall(r"(?:^    .*\n)+", README, re.MULTILINE)
    [command] = [block for block in blocks if "data-options" in block and sheet in block]
    return command


def expect_refused(command, files):
    outcome = run(command, files, LINKS)
    expect(outcome.code != 0 and outcome.files == files, command, outcome)


made = run(f"{SWIRLS} --count 2 --sheet sheets.html --key keys.html", files={}).files
expect_refused(command_for("sheets.html").replace("sheets.html", "sheet.html"), made)
