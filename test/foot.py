#!/usr/bin/env python3
"""Runs the command at a page's foot, as it's printed and with slips in copying it.

Each run has to make that very puzzle, or else refuse and write nothing.
"""
import re
import tempfile
import xml.etree.ElementTree as ElementTree
from pathlib import Path

from pages import texts
from program import run


def run_among(options, files):
    """Returns the exit code, what was printed, and what's left in a folder that had these files."""
    with tempfile.TemporaryDirectory(dir=".") as folder:
        for name, contents in files.items():
            Path(folder, name).write_bytes(contents)
        done = run(options, cwd=folder)
        return done.returncode, done.stdout, {path.name: path.read_bytes() for path in Path(folder).iterdir()}


def slips(options):
    """Yields the options with a digit misread, dropped, doubled or swapped, or an option left out."""
    for digit in re.finditer(r"\d", options):
        before, seen, after = options[: digit.start()], digit[0], options[digit.end() :]
        for written in ((int(seen) + 1) % 10, (int(seen) - 1) % 10, "", seen * 2):
            yield f"{before}{written}{after}"
        if after[:1].isdigit():
            yield before + after[0] + seen + after[1:]
    for name in ("seed", "trails", "decoys", "difficulty"):
        yield re.sub(rf"--{name} \w+", "", options)


def check_foot(options):
    _, _, pages = run_among(f"{options} --out sheet.svg --key key.svg", {})
    [foot] = {texts(ElementTree.fromstring(page))[-1] for page in pages.values()}
    foot = foot.removeprefix("contours ")
    for outputs, earlier in [
        ("--key key.svg", {}),
        ("--out sheet.svg --key key.svg", {"sheet.svg": b"my old sheet", "key.svg": b"my old key"}),
    ]:
        wanted = run_among(f"{options} {outputs}", earlier)
        assert wanted[0] == 0 and run_among(f"{foot} {outputs}", earlier) == wanted, f"{foot} isn't its page's"
        for slip in slips(foot):
            outcome = run_among(f"{slip} {outputs}", earlier)
            assert outcome in (wanted, (2, b"", earlier), (4, b"", earlier)), f"{slip} makes another puzzle"


check_foot("--seed 7")
check_foot("--seed 120 --trails 2 --decoys 1")
check_foot("--seed 120 --trails 2 --decoys 4 --difficulty hard")
