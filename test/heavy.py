#!/usr/bin/env python3
"""Sets each sheet with --labels heavy beside its fully labeled one, and counts its contours from the SVG alone.

Give it a number to try that many seeds at each size.
"""
import itertools
import math
import sys
import xml.etree.ElementTree as ElementTree
from functools import cache
from multiprocessing import Pool

from pages import INTERVAL, MAP_DEPTH, MAP_WIDTH, MIN_GAP
from pages import groups, lines, read_label, read_labels, texts, transform, written
from plane import crossings, distance, pairs, side
from program import make_pages
from tints import check_tints

WEST, NORTH, EAST, SOUTH = 0.001, 0.001, MAP_WIDTH - 0.001, MAP_DEPTH - 0.001  # just inside the map
FRAME = [(WEST, NORTH), (EAST, NORTH), (EAST, SOUTH), (WEST, SOUTH), (WEST, NORTH)]
LETTER_WIDTH = 4.7  # pixels, a little over the mean in the legend's lines
HEAVY_RULE, RING_RULE = "heavy contours are 100 m apart", "a closed ring is a hilltop"
AT_THE_FRAME = [3984, 4438, 1122, 424, 5685]  # seeds where a line that runs into the frame could change a height


def without_labeling(page):
    """Returns a page's SVG without all that --labels may change."""
    page = ElementTree.fromstring(ElementTree.tostring(page).replace(b" --labels heavy --check", b" --check"))
    notes = [part for part in groups(page, "legend") if texts(part) in ([HEAVY_RULE], [RING_RULE])]
    parents = {child: parent for parent in page.iter() for child in parent}
    for node in groups(page, "label") + notes + page.findall(".//{*}clipPath"):
        parents[node].remove(node)
    return ElementTree.tostring(page)


def boxes(group):
    """Yields the left, top, right and bottom of each line, tag and text in a legend or a row of blanks."""
    left, top = transform(group)
    for node in group:
        x, y = left + float(node.get("x", 0)), top + float(node.get("y", 0))
        if node.tag.endswith("text"):
            width = LETTER_WIDTH * len(node.text)
            x -= width * {"start": 0, "middle": 0.5, "end": 1}[node.get("text-anchor")]
            yield x, y - 9, x + width, y + 3
        elif node.tag.endswith("rect"):
            yield x, y, x + float(node.get("width")), y + float(node.get("height"))
    for xs, ys in (zip(*line) for line in lines(group)):
        yield left + min(xs), top + min(ys), left + max(xs), top + max(ys)


def check_legend(sheet):
    parts = groups(sheet, "legend")
    for rule in (HEAVY_RULE, RING_RULE):
        [note] = [part for part in parts if texts(part) == [rule]]
        others = [part for part in parts + groups(sheet, "blanks") if part is not note]
        for left, top, right, bottom in boxes(note):
            for box in (box for other in others for box in boxes(other)):
                assert right < box[0] or bottom < box[1] or box[2] < left or box[3] < top, "the legend is crowded"


def depth(point):
    """Returns how far inside the map's edge a point is."""
    return round(min(*point, MAP_WIDTH - point[0], MAP_DEPTH - point[1]), 2)


def is_ring(line):
    return line[0] == line[-1] and depth(line[0]) > 0


def ways_to_follow(line, width):
    """Yields the lines that a pupil could take this one for. Wherever too little paper shows between it and the
    frame, which is 1 wide, it may carry on or leave the map."""
    clear = round((width + 1) / 2 + MIN_GAP, 2)
    if max(map(depth, line)) < clear:
        yield []  # It may not be on the map at all.
        return
    if is_ring(line):
        start = line.index(max(line, key=depth))
        line = line[start:-1] + line[: start + 1]
    runs = itertools.groupby(range(len(line)), lambda at: depth(line[at]) < clear)
    stretches = [list(run) for is_near, run in runs if is_near]
    meetings = [min(run, key=lambda at: depth(line[at])) for run in stretches if 0 < run[0] and run[-1] < len(line) - 1]
    for count in range(len(meetings) + 1):
        for exits in itertools.combinations(meetings, count):
            moved = list(line)
            for at in exits:
                x, y = line[at]
                moved[at] = min([(x, 0), (x, MAP_DEPTH), (0, y), (MAP_WIDTH, y)], key=lambda edge: math.dist(edge, (x, y)))
            parts = [moved[first : last + 1] for first, last in pairs([0, *exits, len(line) - 1])]
            yield [parts[-1] + parts[0][1:], *parts[1:-1]] if exits and is_ring(line) else parts


def find_regions(contours):
    """Returns, for each side of each contour, the sides that face the same region. It walks around the map's
    edge, and across each ring."""
    regions = {(index, bank): {(index, bank)} for index in range(len(contours)) for bank in (False, True)}
    middles = [sum(y for _, y in ring) / len(ring) for ring in contours if is_ring(ring)]
    for path in [FRAME] + [[(-1, y), (MAP_WIDTH + 1, y)] for y in middles]:
        met = []
        for a, b in pairs(path):
            for index, place in crossings([a, b], contours):
                piece = min(pairs(contours[index]), key=lambda piece: distance(*piece, place))
                met.append((index, side(*piece, b) > 0))
        for left, (index, beyond) in pairs(met):
            region = regions[left] | regions[index, not beyond]
            regions.update(dict.fromkeys(region, region))
    assert len({frozenset(region) for region in regions.values()}) == len(contours) + 1
    return regions


def possible_heights(contours, is_heavy, regions, told, labeled, asked):
    """Returns every height that each asked contour has on some mountain that would be printed just like this.
    It knows no rule about rings or heavy lines but those that it's told."""
    insides = [sum(side((0, 0), *piece) for piece in pairs(line)) > 0 for line in contours]

    def looks_right(index, height, upper):
        is_hollow = is_ring(contours[index]) and upper != insides[index]
        return (
            not (RING_RULE in told and is_hollow)
            and not (HEAVY_RULE in told and (height % 100 == 0) != is_heavy[index])
            and labeled.get(index, height) == height
        )

    @cache
    def fits_beyond(index, bank, floor):
        """Whether the region on this side of a contour can lie just above `floor`, with all that's past it."""
        return all(
            (looks_right(other, floor, near) and fits_beyond(other, not near, floor - INTERVAL))
            or (looks_right(other, floor + INTERVAL, not near) and fits_beyond(other, not near, floor + INTERVAL))
            for other, near in regions[index, bank] - {(index, bank)}
        )

    def fits(index, height, upper):
        return (
            looks_right(index, height, upper)
            and fits_beyond(index, upper, height)
            and fits_beyond(index, not upper, height - INTERVAL)
        )

    heights = range(0, 6000, INTERVAL)
    return {i: [height for height in heights if fits(i, height, False) or fits(i, height, True)] for i in asked}


def counters(sheet, full_sheet):
    """Yields a function for each way to follow the map's lines, with the way that they were traced first. Given
    some of the full sheet's labels, it says for each crossing whether they leave just its true height."""
    [drawn] = groups(sheet, "contours")
    routes = [lines(trail)[0] for trail in groups(sheet, "trail")]
    heights = read_labels(full_sheet, lines(drawn))
    truth = [heights[index] for route in routes for index, _ in crossings(route, lines(drawn))]
    told = {text for part in groups(sheet, "legend") for text in texts(part)}
    widths = [float(line.get("stroke-width")) for line in drawn]

    def counter(way):
        contours = [part for parts in way for part in parts]
        is_heavy = [width > 1 for width, parts in zip(widths, way) for _ in parts]
        regions = find_regions(contours)
        crossed = [index for route in routes for index, _ in crossings(route, contours)]
        owners = {written([label])[0]: read_label(label, contours) for label in groups(full_sheet, "label")}

        def settles(labels):
            found = possible_heights(contours, is_heavy, regions, told, dict(map(owners.get, labels)), set(crossed))
            return [found[index] == [height] for index, height in zip(crossed, truth, strict=True)]

        return settles

    yield counter([[line] for line in lines(drawn)])
    yield from map(counter, itertools.product(*map(ways_to_follow, lines(drawn), widths)))


def check_counting(sheet, full_sheet):
    """Checks that each crossed contour's height can be counted, and that no thin label could be spared. It has to
    be so whichever way the lines are followed at the frame, if the full sheet's labels would do that."""
    as_traced, *ways = counters(sheet, full_sheet)
    shown, full = (written(groups(page, "label")) for page in (sheet, full_sheet))

    def sure_of(labels):
        return [all(answers) for answers in zip(*(settles(labels) for settles in ways))]

    most = sure_of(full)
    assert all(as_traced(shown)), "a height has to be guessed"
    assert sure_of(shown) == most, "a height depends on a line that runs into the frame"

    # The frame only adds labels. So each is needed for that, or else to count without those that it added.
    heavy = set(heavy_labels(sheet))
    thin = set(shown) - heavy
    assert len(set(shown)) == len(shown), "a label is written twice"
    for_frame = {label for label in thin if sure_of(set(shown) - {label}) != most}
    assert any(
        all(as_traced(heavy | rest)) and not any(all(as_traced(heavy | rest - {label})) for label in rest)
        for count in range(len(for_frame) + 1)
        for rest in (thin - set(added) for added in itertools.combinations(for_frame, count))
    ), "a thin label isn't needed"


def heavy_labels(sheet):
    return written(label for label in groups(sheet, "label") if int(texts(label)[0]) % 100 == 0)


def check_sheet(*options):
    (sheet, key), (full_sheet, full_key) = make_pages(*options, "heavy"), make_pages(*options)
    assert ElementTree.tostring(key).replace(b" --labels heavy", b"") == ElementTree.tostring(full_key)
    assert without_labeling(sheet) == without_labeling(full_sheet), "more has changed than the labels"
    assert heavy_labels(sheet) == heavy_labels(full_sheet)
    assert set(written(groups(sheet, "label"))) <= set(written(groups(full_sheet, "label")))
    check_counting(sheet, full_sheet)
    check_legend(sheet)
    if groups(sheet, "tints"):
        check_tints(sheet)  # This also finds a gap that has lost its label.


if __name__ == "__main__":
    seeds = range(int(sys.argv[1]) if len(sys.argv) > 1 else 5)
    kinds = [(2, 0, "normal"), (4, 5, "normal"), (4, 5, "easy"), (3, 6, "hard")]
    sheets = [(1, 5, 10, "easy"), (10, 5, 6, "hard"), (16, 4, 5, "normal"), (1, 2, 2, "hard"), (10, 4, 5, "hard")]
    sheets += [(seed, 4, 5, "normal") for seed in AT_THE_FRAME]
    with Pool(4) as pool:
        pool.starmap(check_sheet, sheets + [(seed, *kind) for kind in kinds for seed in seeds], chunksize=1)
