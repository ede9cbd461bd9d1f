#!/usr/bin/env python3
"""Sets each easy sheet beside its normal one, and checks the help that it adds from the SVG alone.

Give it a number to try that many seeds at each size.
"""
import math
import re
import sys
import xml.etree.ElementTree as ElementTree
from multiprocessing import Pool

from pages import INTERVAL, MAP_DEPTH, MAP_WIDTH, groups, lines, pairs, points, texts, transform
from program import make_pages
from solve import crossings, distance, read_chart, read_labels


def written(nodes):
    return [ElementTree.tostring(node) for node in nodes]


def check_same_puzzle(sheet, key, normal_sheet, normal_key):
    assert lines(groups(sheet, "contours")[0]) == lines(groups(normal_sheet, "contours")[0])
    for role in ("trail", "curve", "heights", "blanks"):
        assert written(groups(sheet, role)) == written(groups(normal_sheet, role))
    labels, normal_labels = (
        [(texts(label), transform(label)) for label in groups(page, "label")] for page in (sheet, normal_sheet)
    )
    assert labels == normal_labels and sheet.get("height") == normal_sheet.get("height")
    unnamed = ElementTree.tostring(key).replace(b" (easy)", b"").replace(b" --difficulty easy", b"")
    assert unnamed == ElementTree.tostring(normal_key), "the key differs in more than its title and foot"
    assert not groups(normal_sheet, "dots") + groups(normal_sheet, "tints") + groups(key, "tints")
    assert not groups(sheet, "fold")


def read_dots(node):
    [dots] = groups(node, "dots")
    return [(float(dot.get("cx")), float(dot.get("cy"))) for dot in dots]


def check_dots_mark(dots, crossed):
    assert len(dots) == len(crossed), "a crossing has no dot, or a dot has no crossing"
    assert all(math.dist(dot, place) < 0.2 for dot, (_, place) in zip(dots, crossed)), "a dot is out of place"


def check_dots(sheet):
    [land], contours = groups(sheet, "map"), lines(groups(sheet, "contours")[0])
    routes, on_map = [lines(trail)[0] for trail in groups(sheet, "trail")], read_dots(land)
    check_dots_mark(on_map, [crossing for route in routes for crossing in crossings(route, contours)])
    for chart in groups(sheet, "profile"):
        check_dots_mark(read_dots(chart), read_chart(chart))

    looks = {(dot.get("r"), dot.get("fill"), dot.get("stroke")) for dots in groups(sheet, "dots") for dot in dots}
    [(radius, fill, edge)], finish = looks, groups(sheet, "trail")[0].find("{*}circle")
    assert float(radius) < float(finish.get("r")) and fill != finish.get("fill") and edge is None
    assert all(math.dist(dot, route[end]) > 6.5 + float(radius) for dot in on_map for route in routes for end in (0, -1))
    for label in groups(sheet, "label"):
        x, y, degrees = transform(label)
        dx, dy = 11.5 * math.cos(math.radians(degrees)), 11.5 * math.sin(math.radians(degrees))
        assert all(distance((x - dx, y - dy), (x + dx, y + dy), dot) > 5 + float(radius) for dot in on_map)


def outlines(path):
    shapes = [points(shape) for shape in re.findall(r"M([^Z]*)Z", path.get("d"))]
    return [shape + shape[:1] for shape in shapes]


def brightness(color):
    """Returns how light a color is in gray, as WCAG measures it."""
    channels = (int(color[at : at + 2], 16) / 255 for at in (1, 3, 5))
    red, green, blue = (((channel + 0.055) / 1.055) ** 2.4 for channel in channels)
    return 0.2126 * red + 0.7152 * green + 0.0722 * blue + 0.05


def check_tints_along(path, contours, heights, tints):
    """Checks that the tint changes just at the contours. Returns where their labels put the lowest band."""
    cuts = [[math.dist(path[0], place) for _, place in crossings(path, tint)] for tint in tints]

    def band_at(walked):
        return max(band for band, edges in enumerate(cuts) if sum(edge < walked for edge in edges) % 2)

    met = [(math.dist(path[0], place), index) for index, place in crossings(path, contours)]
    stops = [cuts[0][0]] + [walked for walked, _ in met] + [cuts[0][1]]
    assert all(any(abs(edge - stop) < 1e-6 for stop in stops) for edges in cuts for edge in edges), "a stray edge"
    bands = [band_at((before + after) / 2) for before, after in pairs(stops)]
    assert all(abs(before - after) == 1 for before, after in pairs(bands)), "a contour doesn't change the tint"
    return {heights[index] - INTERVAL * max(sides) for (_, index), sides in zip(met, pairs(bands)) if index in heights}


def quarters(size):
    """Returns five places from one edge of the map to the other. Each just misses the contours' points."""
    return [at + 0.003 for at in (0, size / 4, size / 2, size * 3 / 4, size - 0.01)]


def check_tints(sheet):
    [painted], [drawn] = groups(sheet, "tints"), groups(sheet, "contours")
    contours, tints = lines(drawn), [outlines(path) for path in painted]
    heights = read_labels(sheet, contours)
    paths = [[(-1, y), (MAP_WIDTH + 1, y)] for y in quarters(MAP_DEPTH)]
    paths += [[(x, -1), (x, MAP_DEPTH + 1)] for x in quarters(MAP_WIDTH)]
    floors = set().union(*(check_tints_along(path, contours, heights, tints) for path in paths))
    assert len(floors) == 1, "a tint isn't the same at one height everywhere"
    assert all(path.get("fill-rule") == "evenodd" for path in painted)

    grays = [brightness(path.get("fill")) for path in painted]
    assert all(lower > higher for lower, higher in pairs(grays)) and "darker is higher" in texts(sheet)
    for line in [*drawn, *(trail.find("{*}polyline") for trail in groups(sheet, "trail"))]:
        assert grays[-1] / brightness(line.get("stroke")) >= 3, "a line is hard to see"

    # Each label has a gap in its contour, and no patch that would break the tint.
    [_, *gaps] = outlines(sheet.find(".//{*}clipPath/{*}path"))
    for label, gap in zip(groups(sheet, "label"), gaps, strict=True):
        [text] = label
        assert grays[-1] / brightness(text.get("fill")) >= 4.5, "a label is hard to read"
        assert math.dist(transform(label)[:2], [(a + b) / 2 for a, b in zip(gap[0], gap[2])]) < 0.02


def check_sheet(seed, *size):
    sheet, key = make_pages(seed, *size, "easy")
    check_same_puzzle(sheet, key, *make_pages(seed, *size))
    check_dots(sheet)
    check_tints(sheet)


if __name__ == "__main__":
    seeds = range(int(sys.argv[1]) if len(sys.argv) > 1 else 4)
    with Pool(4) as pool:
        sheets = [(seed, *size) for size in [(2, 0), (3, 6), (4, 5)] for seed in seeds] + [(1, 5, 10)]
        pool.starmap(check_sheet, sheets, chunksize=1)
