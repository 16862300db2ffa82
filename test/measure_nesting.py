#!/usr/bin/env python3
"""Measures pairs of bowls on the printed page, just either side of where they start to nest.

It tries each outline with no foot, a foot that's lower than the glaze is thick, and taller ones.
"""
import collections
import itertools

from shared.page import read_templates
from shared.program import make
from shared.stacking import stand
from shared.studios import outline_of

OUTLINES = {
    "round": ("smooth", [(0, 60), (10, 104), (35, 142), (70, 160)]),
    "cone": ("straight", [(0, 100), (60, 200)]),
    "upright": ("straight", [(0, 100), (60, 100)]),
    "flat dish": ("smooth", [(0, 120), (3, 220), (14, 260)]),
    "turned-out lip": ("smooth", [(0, 60), (20, 110), (55, 130), (60, 170)]),
    "turned-in lip": ("smooth", [(0, 60), (40, 140), (60, 130)]),
    "stem": ("straight", [(0, 69), (35, 69.3), (38, 109), (90, 219)]),
}

# Each is a foot, a glaze and a nesting gap, in millimeters.
FINISHES = [(0, 1, 1), (0, 0, 0.1), (0.4, 1.2, 0.1), (5, 1, 1), (12, 0.5, 2)]
LARGE_ML = 2228
CLAY = {
    "name": "Clay",
    "shrinkage": {"trimming_percent": 5, "fired_percent": 14},
    "height_shrinkage": {"trimming_percent": 7, "fired_percent": 18},
}

# The program works in slices of 0.02 mm, and may turn down a pair that clears by three of them.
SLACK = 0.06
checked = collections.Counter()


def page_for(form, gap, small_ml):
    form = form | {"capacities_ml": [LARGE_ML, small_ml]}
    return make({"clays": [CLAY], "forms": [form], "nesting_gap_mm": gap})[0]


def nests(form, gap, small_ml):
    return "A nesting set" in page_for(form, gap, small_ml)


def check_pair(form, gap, small_ml):
    page = page_for(form, gap, small_ml)
    templates = read_templates(page)
    pair = templates["No. 1, wet inside"], templates["No. 2, trimming"]
    found, share_in = stand(form, CLAY, *pair)
    if "A nesting set" in page:
        verdict, is_true = "nests", found >= gap - 0.01 and share_in > 0.49
    elif "less than halfway" in page:
        verdict, is_true = "perched", share_in < 0.51
    else:
        verdict, is_true = "too close", stand(form, CLAY, *pair, SLACK)[0] < gap + SLACK
    assert is_true, f"{small_ml} ml {verdict}, with a gap of {found} mm and {share_in} of it in: {form}"
    checked[form["name"], verdict] += 1


def turning_points(form, gap):
    """Yields capacities that are within 0.05 ml of one that gets the other verdict."""
    tried = [(small_ml, nests(form, gap, small_ml)) for small_ml in [*range(200, LARGE_ML, 200), LARGE_ML - 1]]
    for (low, low_nests), (high, high_nests) in zip(tried, tried[1:]):
        if low_nests == high_nests:
            continue
        while high - low > 0.05:
            middle = round((low + high) / 2, 3)
            low, high = (middle, high) if nests(form, gap, middle) == low_nests else (low, middle)
        yield from (low, high)


for (name, (lines, marks)), (foot, glaze, gap) in itertools.product(OUTLINES.items(), FINISHES):
    form = {"name": name, "kind": "bowl", "clays": ["Clay"], "outline": outline_of(marks), "lines": lines}
    form |= {"wall_mm": 3, "glaze_mm": glaze} | ({"foot_mm": foot} if foot else {})
    for small_ml in [200, *turning_points(form, gap), LARGE_ML - 1]:
        check_pair(form, gap, small_ml)

assert all(checked[name, "nests"] and checked[name, "too close"] + checked[name, "perched"] for name in OUTLINES), checked
print(dict(checked))
