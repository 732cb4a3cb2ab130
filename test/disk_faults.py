#!/usr/bin/env python3
# Has strace fail a system call while the built program, $PROGRAM, saves its pictures.
import os, re, sys
from collections import Counter
from pathlib import Path
from workplace import OLD_FILES, SWIRLS, expect, run

if run("strace -o /dev/null true").code != 0:
    Path(os.environ["SKIP_FILE"]).write_text("strace isn't installed, or may not trace")
    sys.exit()

LOOKS = "%%stat,%%statfs,/^(open|readlink|faccess)"
ALL_FILE_CALLS = "%file,%desc"
LINKS = {"link": "s.svg"}
PICTURES = run(f"{SWIRLS} --sheet s.svg --key k.svg").files


# Returns each of these calls that's made once the options are reported, as strace would select it.
def calls_in(command, kinds, files):
    trace = run(f"strace -o trace -e 'trace=write,{kinds}' {command}", files, LINKS).files["trace"]
    counts, calls = Counter(), []
    for name in re.findall(r"^(\w+)\(", trace.decode(errors="replace"), re.MULTILINE):
        counts[name] += 1
        if counts["write"] and name != "write":
            calls.append(f"{name}:when={counts[name]}")
    assert calls
    return calls


# Whichever call fails, it does all that it does without the fault, or leaves the folder as it was.
def fail_each(kinds, error, options, files, code=0):
    command = f"{SWIRLS} {options}"
    usual = run(command, files, LINKS)
    saved = {name: text for name, text in PICTURES.items() if code == 0 and name in options}
    expect((usual.code, usual.files) == (code, {**files, **saved}), command, usual)
    for call in calls_in(command, kinds, files):
        faulty = f"strace -o /dev/null -e inject={call}:error={error} {command}"
        outcome = run(faulty, files, LINKS)
        left = outcome.files
        # README.md gives these two limits, under which an empty draft may stay.
        if call.startswith("close:") or code != 0:
            left = {path: text for path, text in left.items() if text or ".saving~" not in path}

        ended = (outcome.code, outcome.output, left)
        expect(ended in [(usual.code, usual.output, usual.files), (3, b"", files)], faulty, outcome)


for files in [OLD_FILES, {}]:
    fail_each(LOOKS, "EACCES", "--sheet s.svg --key k.svg", files)
    fail_each(ALL_FILE_CALLS, "EIO", "--sheet s.svg --key k.svg", files)
    fail_each(LOOKS, "EACCES", "--key k.svg", files)

# The key mustn't be left in a new sheet's place, when a link gives them one file.
fail_each("%%stat", "EIO", "--sheet s.svg --key link", {}, code=2)

# A file that's mistaken for a stream would be saved too soon, before a real stream fails.
for sheet in ["s.svg", "link"]:
    fail_each("%%stat", "EACCES", f"--sheet {sheet} --key /dev/full", OLD_FILES, code=3)
