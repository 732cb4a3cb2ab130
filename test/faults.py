#!/usr/bin/env python3
# Has strace fail a system call while the built program, $PROGRAM, saves its pictures.
import os, sys
from pathlib import Path
from workplace import OLD_FILES, SWIRLS, expect, run

if run("strace -o /dev/null true").code != 0:
    Path(os.environ["SKIP_FILE"]).write_text("strace isn't installed, or may not trace")
    sys.exit()

BOTH = f"{SWIRLS} --sheet s.svg --key k.svg"
SAVED = run(BOTH).files

for file in OLD_FILES:
    for nth in range(1, 20):
        fault = f"-P {file} -e inject=newfstatat:error=EACCES:when={nth}"
        command = f"strace -o /dev/null {fault} {BOTH}"
        outcome = run(command)
        expect((outcome.code, outcome.files) in [(0, SAVED), (3, OLD_FILES)], command, outcome)
