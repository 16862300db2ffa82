#!/usr/bin/env python3
"""Finds nesting sets as the master used to, by listing capacities by hand, run after run.

`nest` has to give the same cards and page, or the same refusal. Rims are measured on the page.
"""
import collections
import random
import re

from shared.geometry import resized
from shared.page import read_templates
from shared.program import Run, run
from shared.stacking import resting_height
from shared.studios import example, outline_of

OUTLINES = [
    [(0, 60), (10, 104), (35, 142), (70, 160)],
    [(0, 100), (60, 200)],
    [(0, 100), (60, 100)],
    [(0, 120), (3, 220), (14, 260)],
    [(0, 60), (20, 110), (55, 130), (60, 170)],
    [(0, 60), (40, 140), (60, 130)],
    [(0, 1), (60, 100)],
]
CLAYS = {clay["name"]: clay for clay in example()["clays"]}

# A rim is measured here to within this, either way.
SLACK = 0.02
checked = collections.Counter()


def run_form(form, **changes):
    return run({"clays": [*CLAYS.values()], "forms": [form | changes]})


def highest_rise(form, clay, page, count, slack):
    """Returns the most that a bare, fired rim stands above that of the bowl that it sits in."""
    templates, glaze = read_templates(page), form["glaze_mm"]
    outsides = [resized(templates[f"No. {n + 1}, trimming"], clay, "trimming", "fired") for n in range(count)]
    rises = []
    for n, (large, small) in enumerate(zip(outsides, outsides[1:])):
        inside = resized(templates[f"No. {n + 1}, wet inside"], clay, "wet", "fired")
        floor = large[-1][1] - inside[-1][1]
        rises.append(floor + resting_height(small[0][0] - slack, inside, glaze) - slack + small[-1][1] - large[-1][1])
    return max(rises)


def fits_in(form, nest, clay, capacities):
    form = form | {"clays": [clay], "capacities_ml": capacities}
    by_hand = run_form(form)
    if by_hand.code != 0 or len(capacities) == 1:
        return by_hand.code == 0
    if "A nesting set" not in by_hand.printed or "above_rim_mm" not in nest:
        return "A nesting set" in by_hand.printed

    low, high = (highest_rise(form, CLAYS[clay], by_hand.page, len(capacities), s) for s in (SLACK, -SLACK))
    if low <= nest["above_rim_mm"] < high:
        # It's too close to measure on the page, so the program judges these as listed bowls.
        checked["too close to measure"] += 1
        return "don't fit together" not in run_form(form, nest=nest).error
    checked["high rims"] += low > nest["above_rim_mm"]
    return high <= nest["above_rim_mm"]


def check(form, nest):
    """Returns how the search ended."""
    got, listed = run_form(form, nest=nest), form["capacities_ml"]
    if (by_hand := run_form(form)).code != 0:
        assert got == by_hand, (got, form, nest)
        return "can't be made"
    for clay in form["clays"]:
        if not fits_in(form, nest, clay, listed):
            assert f"Bowl in {clay}: the listed bowls don't fit together: " in got.error, (got, form, nest)
            return "listed don't fit"

    chosen, whole_steps = [*listed], range(nest["step_ml"], 1001 * nest["step_ml"], nest["step_ml"])
    for side in ["inside", "outside"]:
        found = []
        while len(found) < nest[side]:
            below, above = [c for c in whole_steps if c < min(chosen)], [c for c in whole_steps if c > max(chosen)]
            for capacity in reversed(below) if side == "inside" else above:
                if all(fits_in(form, nest, clay, [*chosen, capacity]) for clay in form["clays"]):
                    break
                checked["passed over"] += 1
            else:
                sizes = f": {in_words(found)}" if found else ""
                error = f"wetsize: Bowl: found only {len(found)} of {nest[side]} {side}{sizes}\n"
                assert got == Run(1, "", error, None), (got.error, error, form, nest)
                return f"too few {side}"
            found.append(capacity)
            chosen.append(capacity)

    line = f"Found to nest: {in_words(chosen[len(listed):])}."
    by_hand = run_form(form, capacities_ml=chosen)
    assert got.printed == re.sub("(A nesting set.*)", rf"\1\n{line}", by_hand.printed), (line, form, nest)
    assert got.page == re.sub("(A nesting set.*?</p>)", rf"\1<p>{line}</p>", by_hand.page), (form, nest)
    return "found"


def in_words(capacities):
    return ", ".join(map(str, sorted(capacities, reverse=True))) + " ml"


def drawn_order(draw):
    marks = draw.choice(OUTLINES)
    largest = draw.choice([draw.randint(2000, 15_000) / 10] * 7 + [9500])
    form = {"name": "Bowl", "kind": "bowl", "clays": draw.sample([*CLAYS], draw.randint(1, 2))}
    form["capacities_ml"] = [round(largest * draw.uniform(0.4, 0.95), 1), largest][draw.choice([0, 1, 1]) :]
    form["outline"] = outline_of(marks)
    form |= {"wall_mm": draw.randint(20, 50) / 10, "glaze_mm": draw.choice([0, 0.8]), "foot_mm": draw.choice([0, 3, 6])}
    inside = draw.randint(0, 3)
    nest = {"inside": inside, "outside": draw.randint(0 if inside else 1, 2)}
    nest["step_ml"] = 10 if largest == 9500 else draw.choice([40, 75, 100])
    if largest == 9500:
        # A search outside soon comes to its last step.
        nest |= {"inside": 0, "outside": 2}
    return form, nest | draw.choice([{}, {"above_rim_mm": 0}, {"above_rim_mm": draw.randint(1, 60) / 10}])


draw = random.Random(1)
for _ in range(40):
    checked[check(*drawn_order(draw))] += 1

kinds = ["found", "can't be made", "listed don't fit", "too few inside", "too few outside", "passed over", "high rims"]
assert all(checked[kind] >= 2 for kind in kinds), checked
print(dict(checked))
