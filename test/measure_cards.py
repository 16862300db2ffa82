#!/usr/bin/env python3
"""Checks every row of a card against its own templates, for outlines that go in and out at will.

The pots are drawn from a fixed seed, and any of their marks may be the widest or the narrowest.
"""
import collections
import itertools

from shared.geometry import resized, widest
from shared.page import read_cards, read_templates
from shared.program import make
from shared.rows import check_piece_rows, clay_around
from shared.studios import check_drawn

checked = collections.Counter()


def check_form(form, clay):
    page, printed = make({"clays": [clay], "forms": [form]})
    templates, card = read_templates(page), read_cards(page, printed)["No. 1"]
    check_piece_rows(form, clay, card, templates["No. 1, wet inside"], templates["No. 1, trimming"])

    outside = resized(templates["No. 1, trimming"], clay, "trimming", "fired")
    fired = {label: figures[2] for label, figures in card.rows.items()}
    if "Belly, outside" in fired:
        checked["belly is widest"] += fired["Belly, outside"] > widest(outside) - 1
        checked["rim is wider"] += fired["Belly, outside"] < 2 * outside[-1][0] - 1
        checked["base is wider"] += fired["Belly, outside"] < 2 * outside[0][0] - 1
    if "Foot, inside" in fired:
        # The card's diameter is rounded by up to half a millimeter.
        left = clay_around(outside, fired["Foot, inside"] / 2 - 0.252, form["foot_mm"])
        assert left >= form["wall_mm"] - 0.1, f"the foot hangs by {left} mm of clay"
        is_narrowed = fired["Foot, inside"] < 2 * (outside[0][0] - form["wall_mm"]) - 1
        checked["narrowed hollow" if is_narrowed else "plain ring"] += 1


def drawn_form(draw):
    rises = [draw.choice([2, 5, 12, 30]) for _ in range(draw.randint(1, 3))] + [50, draw.choice([2, 5, 30])]
    outline = [{"height": height, "diameter": draw.randint(50, 160)} for height in [0, *itertools.accumulate(rises)]]
    form = {"name": "Drawn", "kind": "cup", "clays": ["Clay"], "capacities_ml": [draw.randint(300, 1500)]}
    form |= {"outline": outline, "lines": draw.choice(["smooth", "straight"]), "glaze_mm": 0.8}
    form |= {"wall_mm": draw.randint(20, 70) / 10, "floor_mm": draw.choice([4, 12, 30])}
    return form | {"foot_mm": draw.choice([0, 0.4, 5, 15])}


check_drawn(check_form, [drawn_form] * 400)

cases = ["belly is widest", "rim is wider", "base is wider", "narrowed hollow", "plain ring"]
assert all(checked[case] >= 10 for case in cases), checked
print(dict(checked))
