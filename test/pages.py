"""Reads the SVG of a sheet or a key, for the scripts beside this file."""
import re
from collections import namedtuple

INTERVAL = 20  # meters between contours
MAP_WIDTH, MAP_DEPTH = 728, 440  # pixels

Decoy = namedtuple("Decoy", "letter trail caption is_backward chart")


def groups(node, role):
    return node.findall(f".//{{*}}g[@class='{role}']")


def points(text):
    return [tuple(map(float, pair.split(","))) for pair in text.split()]


def lines(node):
    return [points(line.get("points")) for line in node.findall(".//{*}polyline")]


def texts(node):
    return [text.text for text in node.findall(".//{*}text")]


def transform(node):
    return [float(number) for number in re.findall(r"-?[\d.]+", node.get("transform"))]


def pairs(items):
    return zip(items, items[1:])


def line_heights(axis):
    """Returns the heights of a chart's lines. If it doesn't give them, they count up from 0."""
    return [int(text) for text in texts(axis)] or [INTERVAL * i for i in range(len(lines(axis)))]


def read_meters(chart):
    [axis], [curve] = groups(chart, "heights"), lines(groups(chart, "curve")[0])
    low, *_, high = line_heights(axis)
    bottom, *_, top = (rule[0][1] for rule in lines(axis))
    return [low + (high - low) * (y - bottom) / (top - bottom) for _, y in curve]


def read_answers(key):
    """Returns the letter that the key gives each trail, by the trail's name."""
    headings = (texts(answer)[:2] for answer in groups(key, "answer"))
    return {name: re.fullmatch("is profile ([A-Z])", words)[1] for name, words in headings}


def read_decoys(key):
    """Returns what the key says of each false profile."""
    notes = [(texts(note), note) for note in groups(key, "decoy")]
    return [Decoy(letter, caption.split()[0], caption, "backward" in caption, note) for (letter, caption, *_), note in notes]


def read_curves(sheet):
    """Returns the heights along each lettered profile."""
    return {texts(chart)[0]: read_meters(chart) for chart in groups(sheet, "profile")}
