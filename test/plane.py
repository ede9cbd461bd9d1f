"""Measures lines on a page. A point is a pair of pixels, and a line is a list of points."""
import math


def pairs(items):
    return zip(items, items[1:])


def side(a, b, point):
    return (b[0] - a[0]) * (point[1] - a[1]) - (b[1] - a[1]) * (point[0] - a[0])


def distance(a, b, point):
    dx, dy = b[0] - a[0], b[1] - a[1]
    t = min(1, max(0, ((point[0] - a[0]) * dx + (point[1] - a[1]) * dy) / (dx * dx + dy * dy)))
    return math.dist(point, (a[0] + t * dx, a[1] + t * dy))


def gap(a, b, c, d):
    if side(a, b, c) * side(a, b, d) < 0 and side(c, d, a) * side(c, d, b) < 0:
        return 0
    return min(distance(a, b, c), distance(a, b, d), distance(c, d, a), distance(c, d, b))


def crossings(path, contours):
    """Returns the contour and the place of each crossing along a path."""
    found = []
    for a, b in pairs(path):
        cuts = []
        for index, contour in enumerate(contours):
            for c, d in pairs(contour):
                if (side(a, b, c) > 0) != (side(a, b, d) > 0):
                    before, after = side(c, d, a), side(c, d, b)
                    if (before > 0) != (after > 0):
                        cuts.append((before / (before - after), index))
        for t, index in sorted(cuts):
            found.append((index, (a[0] + t * (b[0] - a[0]), a[1] + t * (b[1] - a[1]))))
    return found
