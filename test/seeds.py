#!/usr/bin/env python3
"""Checks that the commands in seeds.txt still make their puzzles, at every size.

Each line there is the foot of a sheet that someone may have printed. If one is refused, undo the
change that did it. Only a ticket that asks for new puzzles may change those lines.
"""
from multiprocessing.pool import ThreadPool
from pathlib import Path

from program import run


def is_refused(foot):
    return run(foot).returncode != 0


feet = Path(__file__).with_name("seeds.txt").read_text().splitlines()
for trails in range(2, 6):
    for decoys in range(2 * trails + 1):
        assert any(f"--trails {trails} --decoys {decoys} --check" in foot for foot in feet)
        hard = f"--trails {trails} --decoys {decoys} --difficulty hard --check"
        assert decoys < trails or any(hard in foot for foot in feet)

with ThreadPool(4) as pool:
    refused = [foot for foot, is_lost in zip(feet, pool.map(is_refused, feet, chunksize=1)) if is_lost]
assert not refused, f"{len(refused)} of {len(feet)} puzzles have changed, such as {refused[0]}"
