#!/usr/bin/env python3
"""Sets each easy sheet beside its normal one, and checks the help that it adds from the SVG alone.

Give it a number to try that many seeds at each size.
"""
import math
import sys
import xml.etree.ElementTree as ElementTree
from multiprocessing import Pool

from pages import groups, lines, read_chart, texts, transform, written
from plane import crossings, distance
from program import make_pages
from tints import check_tints


def check_same_puzzle(sheet, key, normal_sheet, normal_key):
    assert lines(groups(sheet, "contours")[0]) == lines(groups(normal_sheet, "contours")[0])
    for role in ("trail", "curve", "heights", "blanks"):
        assert written(groups(sheet, role)) == written(groups(normal_sheet, role))
    labels, normal_labels = (
        [(texts(label), transform(label)) for label in groups(page, "label")] for page in (sheet, normal_sheet)
    )
    assert labels == normal_labels and sheet.get("height") == normal_sheet.get("height")
    unnamed = ElementTree.tostring(key).replace(b" (easy)", b"").replace(b" --difficulty easy", b"")
    assert unnamed == ElementTree.tostring(normal_key), "the key differs in more than its title and foot"
    assert not groups(normal_sheet, "dots") + groups(normal_sheet, "tints") + groups(key, "tints")
    assert not groups(sheet, "fold")


def read_dots(node):
    [dots] = groups(node, "dots")
    return [(float(dot.get("cx")), float(dot.get("cy"))) for dot in dots]


def check_dots_mark(dots, crossed):
    assert len(dots) == len(crossed), "a crossing has no dot, or a dot has no crossing"
    assert all(math.dist(dot, place) < 0.2 for dot, (_, place) in zip(dots, crossed)), "a dot is out of place"


def check_dots(sheet):
    [land], contours = groups(sheet, "map"), lines(groups(sheet, "contours")[0])
    routes, on_map = [lines(trail)[0] for trail in groups(sheet, "trail")], read_dots(land)
    check_dots_mark(on_map, [crossing for route in routes for crossing in crossings(route, contours)])
    for chart in groups(sheet, "profile"):
        check_dots_mark(read_dots(chart), read_chart(chart))

    looks = {(dot.get("r"), dot.get("fill"), dot.get("stroke")) for dots in groups(sheet, "dots") for dot in dots}
    [(radius, fill, edge)], finish = looks, groups(sheet, "trail")[0].find("{*}circle")
    assert float(radius) < float(finish.get("r")) and fill != finish.get("fill") and edge is None
    assert all(math.dist(dot, route[end]) > 6.5 + float(radius) for dot in on_map for route in routes for end in (0, -1))
    for label in groups(sheet, "label"):
        x, y, degrees = transform(label)
        dx, dy = 11.5 * math.cos(math.radians(degrees)), 11.5 * math.sin(math.radians(degrees))
        assert all(distance((x - dx, y - dy), (x + dx, y + dy), dot) > 5 + float(radius) for dot in on_map)


def check_sheet(seed, *size):
    sheet, key = make_pages(seed, *size, "easy")
    check_same_puzzle(sheet, key, *make_pages(seed, *size))
    check_dots(sheet)
    check_tints(sheet)


if __name__ == "__main__":
    seeds = range(int(sys.argv[1]) if len(sys.argv) > 1 else 4)
    with Pool(4) as pool:
        sheets = [(seed, *size) for size in [(2, 0), (3, 6), (4, 5)] for seed in seeds] + [(1, 5, 10)]
        pool.starmap(check_sheet, sheets, chunksize=1)
