"""Runs the built program, for the scripts beside this file."""
import os
import subprocess
import xml.etree.ElementTree as ElementTree


def run(options, stdout=subprocess.PIPE, **how):
    """Runs the program with the words of `options`, and returns how it ended. `how` goes to subprocess.run."""
    return subprocess.run([os.environ["PROGRAM"], *options.split()], stdout=stdout, stderr=subprocess.PIPE, **how)


def make_pages(seed, trail_count, decoy_count, difficulty="normal", labels="all"):
    """Returns a puzzle's sheet and its key."""
    options = f"--seed {seed} --trails {trail_count} --decoys {decoy_count} --difficulty {difficulty} --labels {labels}"
    print(options, flush=True)
    sheet, key = f"sheet-{os.getpid()}.svg", f"key-{os.getpid()}.svg"
    ended = run(f"{options} --out {sheet} --key {key}")
    assert ended.returncode == 0, f"{options}: {ended.returncode}, {ended.stderr}"
    return [ElementTree.parse(name).getroot() for name in (sheet, key)]
