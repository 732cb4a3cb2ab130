#!/usr/bin/env python3
# Gives the built program, $PROGRAM, names that lead to or through a file descriptor.
from workplace import OLD_FILES, expect, run


def expect_refused(command, name):
    outcome = run(command)
    expect(outcome.code == 3 and name in outcome.errors, command, outcome)
    expect(outcome.output == b"" and outcome.files == OLD_FILES, command, outcome)


for options, name in [
    ("--seed 1", "/dev/fd/5"),
    ("--seed 1 --count 2", "/dev/fd/5"),
    ("--seed 1", "/dev/fd/3/s.svg"),
]:
    expect_refused(f'"$PROGRAM" {options} --sheet s.svg --key {name}', name)
