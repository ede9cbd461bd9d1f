"""Reads the SVG of a sheet or a key, for the scripts beside this file."""
import math
import re
import xml.etree.ElementTree as ElementTree
from collections import namedtuple

from plane import crossings

INTERVAL = 20  # meters between contours
MAP_WIDTH, MAP_DEPTH = 728, 440  # pixels
MIN_GAP = 0.5  # pixels of paper between a contour and another, a trail's mark or the frame

Decoy = namedtuple("Decoy", "letter trail caption is_backward chart")


def groups(node, role):
    return node.findall(f".//{{*}}g[@class='{role}']")


def points(text):
    return [tuple(map(float, pair.split(","))) for pair in text.split()]


def lines(node):
    return [points(line.get("points")) for line in node.findall(".//{*}polyline")]


def texts(node):
    return [text.text for text in node.findall(".//{*}text")]


def transform(node):
    return [float(number) for number in re.findall(r"-?[\d.]+", node.get("transform"))]


def written(nodes):
    return [ElementTree.tostring(node) for node in nodes]


def read_label(label, contours):
    """Returns the contour that a label is on, and its height."""
    middle = transform(label)[:2]
    [owner] = [index for index, contour in enumerate(contours) if any(math.dist(point, middle) < 4 for point in contour)]
    return owner, int(texts(label)[0])


def read_labels(sheet, contours):
    """Returns the height that's written on each labeled contour."""
    heights = {}
    for label in groups(sheet, "label"):
        owner, height = read_label(label, contours)
        assert height % INTERVAL == 0 and heights.setdefault(owner, height) == height
    return heights


def line_heights(axis):
    """Returns the heights of a chart's lines. If it doesn't give them, they count up from 0."""
    return [int(text) for text in texts(axis)] or [INTERVAL * i for i in range(len(lines(axis)))]


def read_chart(chart, slip=0):
    """Returns the height and the place of each crossing, with the curve `slip` pixels too low."""
    [axis], [curve] = groups(chart, "heights"), lines(groups(chart, "curve")[0])
    rules = [[(-1, a[1] - slip + 0.001), (999, b[1] - slip + 0.001)] for a, b in lines(axis)]
    assert all(rules[-1][0][1] < y < rules[0][0][1] for _, y in curve), "a curve leaves its chart"
    return [(line_heights(axis)[index], place) for index, place in crossings(curve, rules)]


def read_meters(chart):
    [axis], [curve] = groups(chart, "heights"), lines(groups(chart, "curve")[0])
    low, *_, high = line_heights(axis)
    bottom, *_, top = (rule[0][1] for rule in lines(axis))
    return [low + (high - low) * (y - bottom) / (top - bottom) for _, y in curve]


def read_answers(key):
    """Returns the letter that the key gives each trail, by the trail's name."""
    headings = (texts(answer)[:2] for answer in groups(key, "answer"))
    return {name: re.fullmatch("is profile ([A-Z])", words)[1] for name, words in headings}


def read_decoys(key):
    """Returns what the key says of each false profile."""
    decoys = []
    for chart in groups(key, "decoy"):
        letter, caption = texts(chart)[:2]
        decoys.append(Decoy(letter, caption.split()[0], caption, "backward" in caption, chart))
    return decoys


def read_curves(sheet):
    """Returns the heights along each lettered profile."""
    return {texts(chart)[0]: read_meters(chart) for chart in groups(sheet, "profile")}
