"""Runs the built program and reads its SVG, for the scripts beside this file."""
import os
import re
import subprocess
import xml.etree.ElementTree as ElementTree

INTERVAL = 20


def make_pages(seed, trail_count, decoy_count, difficulty="normal", labels="all"):
    """Returns a puzzle's sheet and its key."""
    options = f"--seed {seed} --trails {trail_count} --decoys {decoy_count} --difficulty {difficulty} --labels {labels}"
    print(options, flush=True)
    sheet, key = f"sheet-{os.getpid()}.svg", f"key-{os.getpid()}.svg"
    subprocess.run([os.environ["PROGRAM"], *options.split(), "--out", sheet, "--key", key], check=True)
    return [ElementTree.parse(name).getroot() for name in (sheet, key)]


def groups(node, role):
    return node.findall(f".//{{*}}g[@class='{role}']")


def points(text):
    return [tuple(map(float, pair.split(","))) for pair in text.split()]


def lines(node):
    return [points(line.get("points")) for line in node.findall(".//{*}polyline")]


def texts(node):
    return [text.text for text in node.findall(".//{*}text")]


def transform(node):
    return [float(number) for number in re.findall(r"-?[\d.]+", node.get("transform"))]


def pairs(items):
    return zip(items, items[1:])


def line_heights(axis):
    """Returns the heights of a chart's lines. If it doesn't give them, they count up from 0."""
    return [int(text) for text in texts(axis)] or [INTERVAL * i for i in range(len(lines(axis)))]


def read_meters(chart):
    [axis], [curve] = groups(chart, "heights"), lines(groups(chart, "curve")[0])
    low, *_, high = line_heights(axis)
    bottom, *_, top = (rule[0][1] for rule in lines(axis))
    return [low + (high - low) * (y - bottom) / (top - bottom) for _, y in curve]
