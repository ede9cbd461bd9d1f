#!/usr/bin/env python3
"""Solves puzzles from their SVG alone, as a pupil would, and then checks each key.

It checks that no contour skips a level or touches anything as drawn, that each trail has one answer, that the
decoys are what the key says, and that the key's links and shading are right. On a hard sheet, no profile may show
its height, and no trail's ends may give it away.

It shares no code with the program. Give it a number to try that many seeds at each size.
"""
import itertools
import math
import sys
from collections import defaultdict, namedtuple
from multiprocessing import Pool

from pages import INTERVAL, MAP_DEPTH, MAP_WIDTH, MIN_GAP, groups, lines, texts, transform
from pages import read_answers, read_chart, read_curves, read_decoys, read_labels, read_meters
from plane import crossings, distance, gap, pairs, side
from program import make_pages

BEND = 4  # pixels along one contour, within which its ink may overlap
ROUNDING = 0.01  # how far the SVG's two decimals can move a trail's points
MAX_STRAY = 100.05  # meters from a decoy to its true walk, with 5 cm for the SVG's two decimals
OPPOSITES = {"valley": "ridge", "ridge": "valley", "hilltop": "hollow"}

Crossing = namedtuple("Crossing", "height contour place")  # of a trail and a contour, on the map


def check_ink_stays_apart(group):
    """Checks that paper shows between the contours, at the widths that the SVG gives them."""
    widths = [float(line.get("stroke-width")) for line in group.findall("{*}polyline")]
    reach, squares, laps = max(widths) + MIN_GAP, defaultdict(list), []
    for index, contour in enumerate(lines(group)):
        along = 0
        for a, b in pairs(contour):
            end = along + math.dist(a, b)
            spans = (range(int((min(u) - reach) // 8), int(max(u) // 8) + 1) for u in zip(a, b))
            for square in itertools.product(*spans):
                squares[square].append((index, a, b, along, end))
            along = end
        laps.append(along if contour[0] == contour[-1] else math.inf)
    for pieces in squares.values():
        for (one, a, b, first, ended), (other, c, d, began, last) in itertools.combinations(pieces, 2):
            between = min(began - ended, laps[one] - (last - first)) if one == other else math.inf
            if between < 1e-6:
                continue
            needed = (widths[one] + widths[other]) / 2 + MIN_GAP if between > BEND + 1e-6 else 2e-6
            assert gap(a, b, c, d) > needed - 1e-6, f"contours meet near {a}"


def check_marks(trail, group):
    """Checks that a trail's two ends have the right marks, and that no contour touches either."""
    [route], triangle, ring = lines(trail), trail.find("{*}polygon"), trail.find("{*}circle")
    corners = [tuple(map(float, pair.split(","))) for pair in triangle.get("points").split()]
    edges = list(pairs(corners + corners[:1]))
    assert len({side(a, b, route[0]) > 0 for a, b in edges}) == 1, "the start isn't marked"
    assert (float(ring.get("cx")), float(ring.get("cy"))) == route[-1], "the finish isn't marked"
    radius = float(ring.get("r")) + float(ring.get("stroke-width")) / 2
    for line, contour in zip(group.findall("{*}polyline"), lines(group)):
        needed = float(line.get("stroke-width")) / 2 + MIN_GAP - ROUNDING
        for a, b in pairs(contour):
            assert all(gap(a, b, *edge) > needed for edge in edges), f"a contour touches {route[0]}"
            assert distance(a, b, route[-1]) - radius > needed, f"a contour touches {route[-1]}"


def check_interval(contours, heights):
    for y in range(21, MAP_DEPTH, 40):
        crossed = [index for index, _ in crossings([(0, y + 0.003), (MAP_WIDTH, y + 0.003)], contours)]
        for one, other in pairs(crossed):
            if one in heights and other in heights:
                assert abs(heights[one] - heights[other]) in (0, INTERVAL), "a contour is skipped"


def heights_of(found):
    return [height for height, *_ in found]


def from_first(heights):
    return [height - heights[0] for height in heights]


def read_profiles(sheet):
    """Returns the heights that each lettered profile crosses."""
    charts = groups(sheet, "profile")
    profiles = {texts(chart)[0]: heights_of(read_chart(chart)) for chart in charts}
    for chart in charts:
        for slip in (-2, 2):
            assert heights_of(read_chart(chart, slip)) == profiles[texts(chart)[0]], "a close call"
    shapes = {tuple((node.tag, node.get("class"), *node.keys()) for node in chart.iter()) for chart in charts}
    assert len(shapes) == 1, "one profile is drawn differently from another"
    return profiles


def check_no_heights(sheet):
    """Checks that a hard sheet's profiles have the very same lines, all alike, and no numbers on them."""
    axes = [groups(chart, "heights")[0] for chart in groups(sheet, "profile")]
    assert all(lines(axis) == lines(axes[0]) and not texts(axis) for axis in axes)
    assert len({(line.get("stroke"), line.get("stroke-width")) for axis in axes for line in axis}) == 1


def fraction_along(route, place):
    legs = list(pairs(route))
    leg = min(range(len(legs)), key=lambda i: distance(*legs[i], place))
    lengths = [math.dist(a, b) for a, b in legs]
    return (sum(lengths[:leg]) + math.dist(route[leg], place)) / sum(lengths)


def on_strip(strip, place):
    """Returns where a place on the map is in the key's strip of it."""
    left, top, degrees, scale, x, y = transform(strip)
    turn = complex(math.cos(math.radians(degrees)), math.sin(math.radians(degrees))) * scale
    moved = (complex(*place) + complex(x, y)) * turn + complex(left, top)
    return moved.real, moved.imag


def check_links(answer, route, on_map):
    """Checks that a panel of the key links each of these crossings to its profile."""
    [piece], [strip], [chart] = (groups(answer, role) for role in ("piece", "strip", "profile"))
    assert lines(strip) == [route]
    on_chart, links = read_chart(chart), groups(answer, "link")
    assert heights_of(on_chart) == heights_of(on_map) == [int(texts(link)[0]) for link in links]
    [curve] = lines(groups(chart, "curve")[0])
    for link, (_, _, map_place), (_, chart_place) in zip(links, on_map, on_chart):
        [path] = lines(link)
        start = complex(*on_strip(strip, map_place))
        assert abs(complex(*path[0]) - start - complex(*transform(piece))) < 0.2
        assert abs(complex(*path[-1]) - complex(*chart_place) - complex(*transform(chart))) < 0.5
        walked = fraction_along(route, map_place)
        assert abs(chart_place[0] / curve[-1][0] - walked) < 0.002, "a crossing is out of place"


def is_summit(ring, contours):
    """Whether this is a closed ring with no contour inside it."""
    starts = [line[0] for line in contours if line is not ring]
    return ring[0] == ring[-1] and not any(len(crossings([start, (-7, -3)], [ring])) % 2 for start in starts)


def band_steps(band, strip, step_count):
    """Checks that a shaded band follows its trail, and returns the steps of the walk that it runs between."""
    route = [on_strip(strip, place) for place in lines(strip)[0]]
    assert all(min(distance(*leg, point) for leg in pairs(route)) < 0.2 for point in band)
    first, last = (round(fraction_along(route, band[end]) * step_count) for end in (0, -1))
    length = sum(itertools.starmap(math.dist, pairs(band))) / transform(strip)[3]
    assert abs(length - (last - first)) < 0.5, "the band leaves the trail"
    return first, last


def check_band_is_mirrored(first, last, landform, truth, decoy):
    """Checks that a band's ends are at the height that the decoy is mirrored across, and that the true walk is
    beyond that height between them."""
    drawn = read_meters(decoy.chart)[:: -1 if decoy.is_backward else 1]
    turn = max(range(len(truth)), key=lambda step: abs(drawn[step] - truth[step]))
    rim, up = (drawn[turn] + truth[turn]) / 2, 1 if landform == "valley" else -1
    assert first < turn < last and all(up * (rim - height) > -0.1 for height in truth[first + 1 : last])
    assert all(up * (rim - truth[end]) < 0.1 for end in (first, last)), "the band stops short"


def check_hilltop_is_named(landform, under_band, contours):
    """Checks that a stretch with these crossings is called a hilltop just if it rises across an empty ring."""
    is_hilltop = landform != "valley" and is_summit(contours[max(under_band).contour], contours)
    assert (landform == "hilltop") == is_hilltop, f"that's no {landform}"


def check_tag_place(mark, answer):
    """Checks that a band's tag is near it, and clear of the panel's links."""
    [band] = lines(mark)
    left, top, width, height = (float(mark.find("{*}rect").get(name)) for name in ("x", "y", "width", "height"))
    assert min(distance(a, b, (left + width / 2, top + height / 2)) for a, b in pairs(band)) < 40
    for link in groups(answer, "link"):
        x, y = (at - shift for at, shift in zip(lines(link)[0][0], transform(groups(answer, "piece")[0])))
        assert not left - 4 < x < left + width + 4 or y > top + height + 4, "a tag hides a crossing or its link"


def check_shading(answer, decoys, walk, contours):
    """Checks that a panel of the key shades what these decoys of its trail invert, and nothing else."""
    inverted, marks = [decoy for decoy in decoys if " read as " in decoy.caption], groups(answer, "fold")
    assert len(marks) == min(len(inverted), 1)
    [strip], truth = groups(answer, "strip"), read_meters(groups(answer, "profile")[0])
    steps = [fraction_along(lines(strip)[0], crossing.place) * (len(truth) - 1) for crossing in walk]
    for mark in marks:
        [band], [landform] = lines(mark), texts(mark)
        first, last = band_steps(band, strip, len(truth) - 1)
        for decoy in inverted:
            assert decoy.caption.endswith(f"a {landform} read as a {OPPOSITES[landform]}")
            check_band_is_mirrored(first, last, landform, truth, decoy)
        check_hilltop_is_named(landform, [met for met, step in zip(walk, steps) if first < step < last], contours)
        check_tag_place(mark, answer)


def check_panels(sheet, key, walks, contours):
    """Checks that the key has a panel for each trail, in the sheet's order, with the right links and shading."""
    for trail, answer in zip(groups(sheet, "trail"), groups(key, "answer"), strict=True):
        [route], [name] = lines(trail), texts(trail)
        assert texts(answer)[0] == name
        check_links(answer, route, walks[name])
        check_shading(answer, [decoy for decoy in read_decoys(key) if decoy.trail == name], walks[name], contours)


def check_one_answer_each(profiles, key, walks, as_shown):
    """Checks that no two profiles are alike, and that each trail matches just the one that the key names."""
    assert len({tuple(as_shown(crossed)) for crossed in profiles.values()}) == len(profiles)
    answers = read_answers(key)
    for name, walk in walks.items():
        matching = [letter for letter, crossed in profiles.items() if as_shown(crossed) == as_shown(heights_of(walk))]
        assert matching == [answers[name]], f"{name} matches {matching}"


def check_key_has_each_decoy(profiles, key, as_shown):
    """Checks that every profile is in the key just once, and that each decoy there is the sheet's."""
    decoys = read_decoys(key)
    explained = [*read_answers(key).values(), *(decoy.letter for decoy in decoys)]
    assert sorted(explained) == sorted(profiles), "the key doesn't explain every decoy"
    for decoy in decoys:
        assert as_shown(profiles[decoy.letter]) == as_shown(heights_of(read_chart(decoy.chart)))


def check_caption(decoy, truth):
    """Checks that a decoy is the mistake that its caption names, made on a walk that crosses these heights."""
    forward = heights_of(read_chart(decoy.chart))[:: -1 if decoy.is_backward else 1]
    changes = {(seen > real) - (seen < real) for seen, real in zip(forward, truth, strict=True)}
    expected = {1} if "as a ridge" in decoy.caption else {-1} if " read as " in decoy.caption else set()
    assert changes - {0} == expected, f"{decoy.letter} isn't {decoy.caption}"
    changed = [i for i, (seen, real) in enumerate(zip(forward, truth)) if seen != real]
    if changed:
        fold = truth[changed[0] : changed[-1] + 1]
        assert fold == fold[::-1] and len(set(fold)) == len(fold) / 2, "that's not one landform"
        assert len({forward[i] + truth[i] for i in changed}) == 1, "that's not its mirror image"


def check_ends_give_nothing_away(key, walks):
    """Checks that each trail has a decoy that isn't reversed, and has its first and last crossings."""
    for name, walk in walks.items():
        forward = [decoy for decoy in read_decoys(key) if decoy.trail == name and not decoy.is_backward]
        crossed = [heights_of(read_chart(decoy.chart)) for decoy in forward]
        ends = [[heights[0], heights[-1]] for heights in crossed]
        assert [walk[0].height, walk[-1].height] in ends, "a trail's ends give it away"


def check_decoys_stay_near(sheet, key, is_hard):
    curves, answers = read_curves(sheet), read_answers(key)
    for decoy in read_decoys(key):
        forward, truth = curves[decoy.letter][:: -1 if decoy.is_backward else 1], curves[answers[decoy.trail]]
        if is_hard:
            forward, truth = from_first(forward), from_first(truth)
        stray = max(abs(seen - real) for seen, real in zip(forward, truth))
        assert stray <= MAX_STRAY, f"{decoy.letter} is {stray:.0f} m from its true walk"


def check_paper(page):
    paper = f"@page {{ size: {page.get('width')} {page.get('height')}; margin: 0 }}"
    assert page.findtext("{*}style") == paper, "a browser would split this page"


def check_no_shading(sheet):
    assert not groups(sheet, "fold") and not set(OPPOSITES) & set(texts(sheet))


def check_map_ink(sheet):
    """Checks that no contour touches another, or a trail's mark, as they're drawn."""
    # A mitered corner or a square end would reach farther than half a line's width.
    assert sheet.get("stroke-linejoin") == sheet.get("stroke-linecap") == "round"
    [drawn] = groups(sheet, "contours")
    check_ink_stays_apart(drawn)
    for trail in groups(sheet, "trail"):
        check_marks(trail, drawn)


def read_walks(sheet, contours, heights):
    """Returns each trail's crossings on the map, by the trail's name."""
    walks = {}
    for trail in groups(sheet, "trail"):
        [route], [name] = lines(trail), texts(trail)
        walks[name] = [Crossing(heights[index], index, place) for index, place in crossings(route, contours)]
    return walks


def solve(seed, trail_count, decoy_count, difficulty="normal"):
    """Makes one puzzle, reads its sheet, and runs each check on it."""
    sheet, key = make_pages(seed, trail_count, decoy_count, difficulty)
    is_hard = difficulty == "hard"
    contours = lines(groups(sheet, "contours")[0])
    heights = read_labels(sheet, contours)
    walks, profiles = read_walks(sheet, contours, heights), read_profiles(sheet)
    assert len(groups(sheet, "trail")) == len(walks) == trail_count and len(profiles) == trail_count + decoy_count
    assert lines(groups(key, "contours")[0]) == contours, "the key has another map"

    check_paper(sheet)
    check_paper(key)
    check_no_shading(sheet)
    check_map_ink(sheet)
    check_interval(contours, heights)

    # All that a hard sheet shows of a walk is how far each crossing is above the first.
    as_shown = from_first if is_hard else list
    check_one_answer_each(profiles, key, walks, as_shown)
    check_panels(sheet, key, walks, contours)
    check_key_has_each_decoy(profiles, key, as_shown)
    for decoy in read_decoys(key):
        check_caption(decoy, heights_of(walks[decoy.trail]))
    check_decoys_stay_near(sheet, key, is_hard)
    if is_hard:
        check_no_heights(sheet)
        check_ends_give_nothing_away(key, walks)


def main(seed_count):
    puzzles = [(seed, *size) for size in [(2, 0), (3, 6), (4, 5), (5, 10)] for seed in range(seed_count)]
    puzzles.append((2**64 - 1, 5, 10))
    puzzles.append((1024, 4, 5))  # Two summit loops touch on the first mountain that this seed tries.
    puzzles += [(228, 4, 5), (8, 4, 5, "hard")]  # A shaded rise is a hilltop.
    puzzles += [(10 + i, *size, "hard") for size in [(2, 2), (4, 5), (5, 10)] for i in range(seed_count)]
    with Pool(4) as pool:
        pool.starmap(solve, puzzles, chunksize=1)


if __name__ == "__main__":
    main(int(sys.argv[1]) if len(sys.argv) > 1 else 3)
