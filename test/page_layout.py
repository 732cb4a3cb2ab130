#!/usr/bin/env python3
# Has Chromium lay out and print the documents that $PROGRAM makes. Lengths are in millimeters.
import json, math, os, re, shutil, subprocess, sys
from collections import namedtuple
from pathlib import Path

PAPERS = {"a4": (210, 297), "letter": (215.9, 279.4)}
MARGIN = 10
LABEL_ROOM = 6
Box = namedtuple("Box", "left top right bottom")

# Replaces the document with where each picture's background and its label's text are on their page.
MEASURE = """<script>
const boxes = [...document.querySelectorAll("figure")].map(figure => {
  const page = figure.parentNode.getBoundingClientRect(), label = new Range();
  label.selectNodeContents(figure.querySelector("figcaption"));
  return [figure.querySelector("rect"), label].map(part => {
    const { left, top, right, bottom } = part.getBoundingClientRect();
    return [left, top - page.top, right, bottom - page.top].map(pixels => pixels * 25.4 / 96);
  });
});
document.body.textContent = JSON.stringify(boxes);
</script>"""


def run(*command):
    return subprocess.run(command, check=True, capture_output=True, text=True, timeout=120).stdout


def browse(*arguments):
    return run("chromium", "--headless", "--no-sandbox", "--disable-gpu",
               "--disable-background-networking", "--user-data-dir=profile", *arguments)


def printed_pages(name):
    browse("--print-to-pdf=printed.pdf", name)
    sizes = re.findall(rb"/MediaBox \[0 0 (\S+) (\S+)\]", Path("printed.pdf").read_bytes())
    return [[float(points) * 25.4 / 72 for points in size] for size in sizes]


def figures(name):
    Path("measured.html").write_text(Path(name).read_text() + MEASURE)
    boxes = json.loads(re.search(r"\[\[\[.*\]\]\]", browse("--dump-dom", "measured.html"))[0])
    return [(Box(*picture), Box(*label)) for picture, label in boxes]


# Returns one of the equal parts of the paper inside its margin. With four, they meet at the cuts.
def place(paper, across, down, at):
    width, height = (paper[0] - 2 * MARGIN) / across, (paper[1] - 2 * MARGIN) / down
    left, top = MARGIN + at % across * width, MARGIN + at // across % down * height
    return Box(left, top, left + width, top + height)


def check(name, paper, count, across, down):
    pages = printed_pages(name)
    assert len(pages) == math.ceil(count / (across * down)), pages
    assert all(math.dist(page, paper) < 0.5 for page in pages), pages

    found = figures(name)
    widths = [picture.right - picture.left for picture, _ in found]
    assert len(found) == count and max(widths) - min(widths) < 0.1, widths
    for at, (picture, label) in enumerate(found):
        room = place(paper, across, down, at)
        for box in picture, label:
            assert room.left < box.left < box.right < room.right, (box, room)
            assert room.top < box.top < box.bottom < room.bottom, (box, room)

        assert 0 <= label.top - picture.bottom < 2 and label.bottom - label.top > 4, (picture, label)
        assert (widths[at] > 0.9 * (room.right - room.left)
                or picture.bottom - picture.top > 0.9 * (room.bottom - room.top - LABEL_ROOM)), picture


if not shutil.which("chromium"):
    Path(os.environ["SKIP_FILE"]).write_text("Chromium isn't installed")
    sys.exit()

# The largest seed makes the longest labels.
for width, height, count, paper, sheets, keys in [
    (7, 7, 7, "a4", (1, 1), (2, 3)),
    (12, 4, 7, "a4", (2, 2), (2, 3)),
    (4, 12, 12, "letter", (2, 2), (2, 3)),
    (4, 13, 2, "letter", (1, 1), (1, 1)),
]:
    options = (f"--width {width} --height {height} --seed {2**64 - 1} --count {count}"
               f" --paper {paper} --per-page {math.prod(sheets)} --sheet s.html --key k.html")
    print(options)
    run(os.environ["PROGRAM"], *options.split())
    check("s.html", PAPERS[paper], count, *sheets)
    check("k.html", PAPERS[paper], count, *keys)
