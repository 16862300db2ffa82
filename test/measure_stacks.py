#!/usr/bin/env python3
"""Lowers bowls into each other on the printed page, and checks what's said of where they stop.

Many of the forms have a well that's all but upright, where a hundredth of a millimeter in a foot's
width moves it by several millimeters. So this measures to the saved lines themselves.
"""
import collections
import re

from shared.geometry import resized
from shared.page import read_templates
from shared.program import make, run
from shared.stacking import resting_height
from shared.studios import check_drawn, outline_of

# The program's fired heights are whole microns. A stack's top is rounded up to a slice.
SLACK = 0.003
SLICE = 0.02
checked = collections.Counter()


def refusal(form, clay, limit):
    nest = {"inside": 1, "step_ml": 1000, "above_rim_mm": round(limit, 3)}
    return run({"clays": [clay], "forms": [form | {"nest": nest}]}).error


def check_set(form, clay):
    page, printed = make({"clays": [clay], "forms": [form]})
    templates, glaze = read_templates(page), form["glaze_mm"]
    numbers = range(1, len(form["capacities_ml"]) + 1)
    insides = [resized(templates[f"No. {n}, wet inside"], clay, "wet", "fired") for n in numbers]
    outsides = [resized(templates[f"No. {n}, trimming"], clay, "trimming", "fired") for n in numbers]

    level, tops, rises = 0, [outsides[0][-1][1]], []
    for number, inside, large, small in zip(numbers[1:], insides, outsides, outsides[1:]):
        rim, height = large[-1][1], small[-1][1]
        above_floor = resting_height(small[0][0], inside, glaze)
        lift = rim - inside[-1][1] + above_floor
        level += lift
        tops.append(level + height)
        rises.append(lift + height - rim)

        # This is how far the middle of the small bowl's glazed body is above the other's glazed rim.
        middle = lift + (max(form["foot_mm"] - glaze, 0) + height + glaze) / 2 - (rim + glaze)
        if f"No. {number} goes less than halfway" in printed:
            assert middle > -SLACK, f"No. {number} is halfway in, with {-middle} mm to spare"
            checked["perched"] += 1
        elif "A nesting set" in printed:
            assert middle < SLACK, f"No. {number} is {middle} mm short of halfway in"
            checked["on the wall" if above_floor > glaze + SLACK else "on the floor"] += 1
            checked["wedged in a well"] += glaze + 1 < above_floor < form["outline"][1]["height"] / 2

    if "A nesting set" not in printed:
        return
    said, real = int(re.search(r"stack (\d+) mm high", printed)[1]), max(tops) + glaze
    assert -0.5 - 2 * SLACK < said - real < 0.5 + SLICE + 2 * SLACK, f"they stack {real} mm high, and not {said}"

    # No more bowls can be found in steps of a liter, so that's the refusal if the listed ones fit.
    if max(rises) > SLACK:
        assert "the rim of" in refusal(form, clay, max(rises) - SLACK), f"a rim is {max(rises)} mm above"
        assert "found only 0" in refusal(form, clay, max(rises) + SLACK), f"no rim is over {max(rises)} mm above"
        checked["limits on rims"] += 1


def drawn_set(draw):
    base, wall, glaze = draw.randint(45, 60), draw.randint(3, 4), draw.choice([0, 0.8])
    marks = [(0, base), (16, base + draw.choice([0, 0, 0.3, 1, 20])), (60, draw.randint(150, 190))]
    form = {"name": "Bowl", "kind": "bowl", "clays": ["Clay"], "wall_mm": wall, "glaze_mm": glaze}
    form["outline"] = outline_of(marks)
    form |= {"lines": draw.choice(["smooth", "straight"]), "foot_mm": draw.choice([15, 20, 25, 30])}

    # Each foot is about as wide as the glazed floor of the bowl before it.
    shrink, capacities = (1 - 2 * (wall + glaze) / base) ** 3, [draw.randint(400, 900)]
    for _ in range(draw.randint(1, 2)):
        capacities.append(round(capacities[-1] * shrink * draw.uniform(0.95, 1.15), 1))
    return form | {"capacities_ml": capacities}


check_drawn(check_set, [drawn_set] * 400)

cases = ["on the floor", "on the wall", "wedged in a well", "perched", "limits on rims"]
assert all(checked[case] >= 10 for case in cases), checked
print(dict(checked))
