# Helps the Python scripts to run shell commands in a new folder, and to see what they change.
import os, re, subprocess, tempfile, textwrap
from collections import namedtuple
from pathlib import Path

# This puzzle is quick to find.
SWIRLS = '"$PROGRAM" --width 6 --height 5 --grade easy --seed 5'
OLD_FILES = {"s.svg": b"old sheet\n", "k.svg": b"old key\n"}

# README.md's indented blocks, and the link that its commands need.
README = (Path(__file__).resolve().parent.parent / "README.md").read_text()
README_BLOCKS = [textwrap.dedent(block) for block in re.findall(r"(?m)(?:^    .*\n)+", README)]
README_LINKS = {"swirls": os.environ["PROGRAM"]}

# `files` has the contents of each file that's left, even a hidden one. It leaves out links.
Outcome = namedtuple("Outcome", "code output errors files")


# Only descriptors 0 to 2 are open when the command starts.
def run(command, files=OLD_FILES, links={}, shell="bash"):
    with tempfile.TemporaryDirectory(dir=".") as name:
        folder = Path(name)
        for path, contents in files.items():
            (folder / path).parent.mkdir(exist_ok=True)
            (folder / path).write_bytes(contents)
        for path, target in links.items():
            os.symlink(target, folder / path)

        done = subprocess.run(
            [shell, "-c", command], cwd=folder, input=b"", capture_output=True, timeout=120
        )
        paths = [Path(top, name) for top, _, names in os.walk(folder) for name in names]
        left = {str(p.relative_to(folder)): p.read_bytes() for p in paths if not p.is_symlink()}
        return Outcome(done.returncode, done.stdout, done.stderr.decode(), left)


def expect(is_right, command, outcome):
    if not is_right:
        sizes = {path: len(contents) for path, contents in outcome.files.items()}
        raise SystemExit(f"{command}\nexits with {outcome.code}, leaves {sizes}\n{outcome.errors}")
