#!/usr/bin/env python3
# Gives the built program, $PROGRAM, names that lead to or through a file descriptor.
from itertools import product
from workplace import OLD_FILES, SWIRLS, expect, run

PICTURES = run(f"{SWIRLS} --sheet sheet --key key", files={}).files
ORDERS = [("sheet", "key"), ("key", "sheet")]


def expect_refused(command, name, links={}):
    outcome = run(command, links=links)
    expect(outcome.code == 3 and name in outcome.errors, command, outcome)
    expect(outcome.output == b"" and outcome.files == OLD_FILES, command, outcome)


for options, name in [
    ("--seed 1", "/dev/fd/5"),
    ("--seed 1 --count 2", "/dev/fd/5"),
    ("--seed 1", "/dev/fd/3/s.svg"),
]:
    expect_refused(f'"$PROGRAM" {options} --sheet s.svg --key {name}', name)

# A descriptor that wasn't opened is refused, even if the program uses its number for a draft or a
# folder while it saves. The other picture goes to an old file or a new one.
for number, (named, other) in product([*range(3, 10), 63], ORDERS):
    links = {
        "table": "/dev/fd",
        "link": f"/dev/fd/{number}",
        "chain": "link",
        "below": f"/dev/fd/{number}/s.svg",
    }
    tables = ["/dev/fd", "//dev/../dev/fd", "/proc/self/fd", "/proc/thread-self/fd", "table"]
    for descriptor in [f"{table}/{number}" for table in tables] + ["link", "chain"]:
        for rest, file in [("", "s.svg"), ("/s.svg", "s.svg"), ("/new.svg", "new.svg")]:
            name = descriptor + rest
            expect_refused(f"{SWIRLS} --{named} {name} --{other} {file}", name, links)

    expect_refused(f"{SWIRLS} --{named} below --{other} s.svg", "below", links)

    # So it is by itself, or beside a stream or another name that's just the same.
    name = f"/dev/fd/{number}"
    for rest in ["", f"--{other} /dev/stdout", f"--{other} {name}"]:
        expect_refused(f"{SWIRLS} --{named} {name} {rest}", name)

# The same goes for standard input or output that's closed, and then no stream gets a picture. A
# development build puts /dev/null in their place, so it can't tell until it writes.
stand_in = run('"$PROGRAM" --width 40 --height 40 <&- & sleep 1; readlink /proc/$!/fd/0; kill $!')
for named, other in ORDERS:
    for name, closing in [("/dev/fd/0", "<&-"), ("/dev/fd/1", ">&-"), ("/dev/stdout", ">&-")]:
        command = f"{SWIRLS} --{named} {name} --{other} s.svg {closing}"
        outcome = run(command)
        expect(outcome.code == 3 and outcome.files == OLD_FILES, command, outcome)
        if stand_in.output != b"/dev/null\n":
            expect_refused(command, name)
            expect_refused(f"{SWIRLS} --{named} {name} --{other} /dev/fd/5 5>&1 {closing}", name)

# A descriptor that was opened takes its picture.
for number, (named, other) in product(range(3, 10), ORDERS):
    command = f"{SWIRLS} --{named} /dev/fd/{number} --{other} s.svg {number}> k.svg"
    outcome = run(command)
    expected = {"k.svg": PICTURES[named], "s.svg": PICTURES[other]}
    expect(outcome.code == 0 and outcome.files == expected, command, outcome)

# The key may also go to an old or a new file in a folder that was opened.
for file in ["k.svg", "new.svg"]:
    command = f"{SWIRLS} --sheet s.svg --key /dev/fd/5/{file} 5< ."
    outcome = run(command)
    expected = {**OLD_FILES, "s.svg": PICTURES["sheet"], file: PICTURES["key"]}
    expect(outcome.code == 0 and outcome.files == expected, command, outcome)
