#!/usr/bin/env python3
"""Makes each page fail in each way that a real machine can, wherever the other page is going.

Each run has to leave its folder just as it was, and to print no sheet if it's the key that failed.
"""
import itertools
import os
import resource
import tempfile
from pathlib import Path

from program import run

# An easy sheet is larger than its key, and a normal one with many decoys is smaller.
LARGER = {"out": "-s 1 -t 2 -d 0 --difficulty easy", "key": "-s 1 -t 2 -d 4"}
FILES = ["old.svg", "new.svg", "to-old.svg", "to-new.svg"]


def contents(folder):
    return {path.name: (path.lstat()[:2], path.is_file() and path.read_bytes()) for path in folder.iterdir()}


def run_among_files(options, size_limit=None, **how):
    """Runs the program among some earlier files. Returns how it ended, and the files before and after."""
    with tempfile.TemporaryDirectory(dir=".") as name:
        folder = Path(name)
        (folder / "folder").mkdir()
        for page in ("out", "key"):
            (folder / f"{page}-old.svg").write_text(f"my old {page}\n" * 50_000)  # It's over any size limit.
            (folder / f"{page}-to-old.svg").symlink_to(f"{page}-old.svg")
            (folder / f"{page}-to-new.svg").symlink_to(f"{page}-new.svg")
        before = contents(folder)
        limit = size_limit and (lambda: resource.setrlimit(resource.RLIMIT_FSIZE, (size_limit, size_limit)))
        ended = run(options, cwd=folder, preexec_fn=limit, **how)
        return ended, before, contents(folder)


def check_fails(options, exit_code=3, **how):
    ended, before, after = run_among_files(options, **how)
    assert after == before, f"a failed run changed the files: {options}"
    assert ended.returncode == exit_code and not ended.stdout, f"{options}: {ended.returncode}"
    assert bool(ended.stderr) == (exit_code == 3), f"{options}: {ended.stderr}"


reader, closed_pipe = os.pipe()
os.close(reader)
for page, other in itertools.permutations(["out", "key"]):
    puzzle, files = LARGER[page], [f"--{other} {other}-{name}" for name in FILES]
    ended, _, made = run_among_files(f"{puzzle} --out out-to-new.svg --key key-to-new.svg")
    size = len(made[f"{page}-new.svg"][1])
    assert ended.returncode == 0 and size > len(made[f"{other}-new.svg"][1])

    for elsewhere in files + [f"--{other} /dev/stdout"]:
        for name in ["missing/page.svg", "folder", f"{page}-old.svg/page.svg"]:
            check_fails(f"{puzzle} --{page} {name} {elsewhere}")
        for name in FILES:
            check_fails(f"{puzzle} --{page} {page}-{name} {elsewhere}", size_limit=size - 1)

    printing = [f"--{page} /dev/stdout", f"--{page} /dev/fd/1"] + ([""] if page == "out" else [])
    for printed, elsewhere in itertools.product(printing, files):
        check_fails(f"{puzzle} {printed} {elsewhere}", exit_code=141, stdout=closed_pipe)
        with tempfile.TemporaryFile(dir=".") as redirected:
            check_fails(f"{puzzle} {printed} {elsewhere}", stdout=redirected, size_limit=size - 1)
