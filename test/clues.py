"""Guesses which of two curves is true with no look at the map, and fails if that pays.

Each decoy is set beside the true profile that it was made from. A clue gives each curve a number,
and the guess is the curve with the lower one, or a coin if they look the same. A clue that's mostly
wrong is as useful as one that's mostly right.

Two giveaways can cancel out, so the guesses are also split by what a pupil can see: the size of the
sheet, and whether two profiles look alike or three.
"""
import math
from collections import defaultdict
from multiprocessing import Pool

from pages import read_answers, read_curves, read_decoys
from plane import pairs
from program import make_pages

DEFAULT_SIZE = (4, 5)  # trails and decoys


def turns(meters, rise):
    """Returns the steps of the tops and dips, after smoothing out the ripples of up to `rise`."""
    moves = [(step, b > a) for step, (a, b) in enumerate(pairs(meters)) if a != b]
    stops = [0] + [step for (_, was_up), (step, is_up) in pairs(moves) if was_up != is_up]
    stops.append(len(meters) - 1)
    while len(stops) > 2:
        size, at = min((abs(meters[a] - meters[b]), i) for i, (a, b) in enumerate(pairs(stops)))
        if size > rise:
            break
        del stops[at + (at == len(stops) - 2) : at + 2 - (at == 0)]
    return stops[1:-1]


def kink(meters, step):
    return abs(meters[max(step - 3, 0)] - 2 * meters[step] + meters[min(step + 3, len(meters) - 1)])


def bumps(meters):
    return pairs([0] + turns(meters, 1) + [len(meters) - 1])


# Each clue's name, its number, the least difference in it that's seen, and how far from 50% it may be.
CLUES = [
    ("tops and dips", lambda m: len(turns(m, 0)), 1, 3),
    ("tops and dips over 1 m", lambda m: len(turns(m, 1)), 1, 3),
    ("tops and dips over 4 m", lambda m: len(turns(m, 4)), 1, 7),
    ("pointed tops and dips", lambda m: sum(kink(m, step) > 1.2 for step in turns(m, 1)), 1, 7),
    ("sharpest corner", lambda m: max(kink(m, step) for step in range(len(m))), 0.5, 12),
    ("smallest bump", lambda m: min(abs(m[a] - m[b]) for a, b in bumps(m)), 3, 12),
    ("narrowest bump", lambda m: min(b - a for a, b in bumps(m)), 6, 12),
    ("range of heights", lambda m: max(m) - min(m), 3, 12),
    ("mean height", lambda m: sum(m) / len(m), 1, 12),
    ("climb from start to finish", lambda m: m[-1] - m[0], 3, 12),
]


def read_leads(seed, size):
    """Returns each decoy's groups, and how much higher each clue is for it than for the true curve."""
    sheet, key = make_pages(seed, *size)
    curves, answers, decoys = read_curves(sheet), read_answers(key), read_decoys(key)
    found = []
    for decoy in decoys:
        kind = "reversed" if decoy.is_backward else "inverted"
        alike = 1 + sum(other.trail == decoy.trail for other in decoys)
        leads = {name: clue(curves[decoy.letter]) - clue(curves[answers[decoy.trail]]) for name, clue, _, _ in CLUES}
        found.append((f"{kind} decoys among {alike} alike, at size {size}", leads))
        if size == DEFAULT_SIZE:
            found.append((kind, leads))
    return found


def check_guesses(sheets):
    decoys = defaultdict(list)
    with Pool(4) as pool:
        for sheet in pool.starmap(read_leads, sheets, chunksize=1):
            for group, leads in sheet:
                decoys[group].append(leads)

    giveaways = []
    for group in sorted(decoys):
        # A split group is smaller, so chance gets two standard deviations more room there.
        room = 0 if group in ("inverted", "reversed") else 100 / math.sqrt(len(decoys[group]))
        for name, _, least, allowed in CLUES:
            leads = [decoy[name] for decoy in decoys[group]]
            percent = sum(50 if abs(lead) < least else 100 * (lead > 0) for lead in leads) / len(leads)
            print(f"{percent:.0f}% right by {name}, of {len(leads)} {group}")
            if abs(percent - 50) > allowed + room:
                giveaways.append(f"{name} ({group})")
    assert not giveaways, f"the answers are given away by {', '.join(giveaways)}"
