"""Checks an easy map's tints, for easy.py and heavy.py."""
import math
import re

from pages import INTERVAL, MAP_DEPTH, MAP_WIDTH, groups, lines, points, read_labels, texts, transform
from plane import crossings, pairs


def outlines(path):
    shapes = [points(shape) for shape in re.findall(r"M([^Z]*)Z", path.get("d"))]
    return [shape + shape[:1] for shape in shapes]


def brightness(color):
    """Returns how light a color is in gray, as WCAG measures it."""
    channels = (int(color[at : at + 2], 16) / 255 for at in (1, 3, 5))
    red, green, blue = (((channel + 0.055) / 1.055) ** 2.4 for channel in channels)
    return 0.2126 * red + 0.7152 * green + 0.0722 * blue + 0.05


def check_tints_along(path, contours, heights, tints):
    """Checks that the tint changes just at the contours. Returns where their labels put the lowest band."""
    cuts = [[math.dist(path[0], place) for _, place in crossings(path, tint)] for tint in tints]

    def band_at(walked):
        return max(band for band, edges in enumerate(cuts) if sum(edge < walked for edge in edges) % 2)

    met = [(math.dist(path[0], place), index) for index, place in crossings(path, contours)]
    stops = [cuts[0][0]] + [walked for walked, _ in met] + [cuts[0][1]]
    assert all(any(abs(edge - stop) < 1e-6 for stop in stops) for edges in cuts for edge in edges), "a stray edge"
    bands = [band_at((before + after) / 2) for before, after in pairs(stops)]
    assert all(abs(before - after) == 1 for before, after in pairs(bands)), "a contour doesn't change the tint"
    return {heights[index] - INTERVAL * max(sides) for (_, index), sides in zip(met, pairs(bands)) if index in heights}


def quarters(size):
    """Returns five places from one edge of the map to the other. Each just misses the contours' points."""
    return [at + 0.003 for at in (0, size / 4, size / 2, size * 3 / 4, size - 0.01)]


def check_tints(sheet):
    [painted], [drawn] = groups(sheet, "tints"), groups(sheet, "contours")
    contours, tints = lines(drawn), [outlines(path) for path in painted]
    heights = read_labels(sheet, contours)
    paths = [[(-1, y), (MAP_WIDTH + 1, y)] for y in quarters(MAP_DEPTH)]
    paths += [[(x, -1), (x, MAP_DEPTH + 1)] for x in quarters(MAP_WIDTH)]
    floors = set().union(*(check_tints_along(path, contours, heights, tints) for path in paths))
    assert len(floors) == 1, "a tint isn't the same at one height everywhere"
    assert all(path.get("fill-rule") == "evenodd" for path in painted)

    grays = [brightness(path.get("fill")) for path in painted]
    assert all(lower > higher for lower, higher in pairs(grays)) and "darker is higher" in texts(sheet)
    for line in [*drawn, *(trail.find("{*}polyline") for trail in groups(sheet, "trail"))]:
        assert grays[-1] / brightness(line.get("stroke")) >= 3, "a line is hard to see"

    # Each label has a gap in its contour, and no patch that would break the tint.
    [_, *gaps] = outlines(sheet.find(".//{*}clipPath/{*}path"))
    for label, gap in zip(groups(sheet, "label"), gaps, strict=True):
        [text] = label
        assert grays[-1] / brightness(text.get("fill")) >= 4.5, "a label is hard to read"
        assert math.dist(transform(label)[:2], [(a + b) / 2 for a, b in zip(gap[0], gap[2])]) < 0.02
