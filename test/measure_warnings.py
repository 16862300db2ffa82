#!/usr/bin/env python3
"""Measures rims and lids on the printed page, and checks that each card has just the warnings that it needs.

The pieces are drawn from a fixed seed, in every kind, with rims that turn in, stand up or lie flat.
"""
import collections
import re

from shared.geometry import Glazed, resized
from shared.page import read_cards, read_templates
from shared.program import run
from shared.studios import check_drawn, outline_of

THIN_LIP = r"Thin lip: fired, its outer (\d+) mm is under half as thick as the wall\."
LOOSE_LID = r"Loose lid: fired, it can shift (\d+) mm from side to side\."
KINDS = ["cup", "bowl", "jar"]

# The program shrinks a template to whole microns, which counts for more across a flat lip.
SLACK = 0.03
checked = collections.Counter()


def read_warnings(page, printed):
    """Returns what follows each card's first two notes, the same on the page and in the terminal."""
    cards = re.findall(r"<h3>(.*?):.*?</h3>(.*?)<table>", page)
    notes = {title: re.findall(r"<p>(.*?)</p>", html) for title, html in cards}
    blocks = re.findall(r"^((?:Lid for )?No\. \d+):.*?\n(.*?)  Millimeters", printed, re.S | re.M)
    assert notes == {title: re.findall(r"  (.*)\n", lines) for title, lines in blocks}
    return {title: lines[2:] for title, lines in notes.items()}


def check_warning(warnings, pattern, length, limit):
    """Checks that there's a warning, with the length's nearest millimeter, just if it's over the limit."""
    if not warnings:
        assert length < limit + SLACK, f"{length} mm is over {limit}, with no warning"
        return
    [warning] = warnings
    figure = int(re.fullmatch(pattern, warning)[1])
    assert length > limit - SLACK and abs(figure - length) < 0.5 + SLACK, f"it's {length} mm: {warning}"


def check_lip(form, warnings, outside):
    (_, lowest_mark), (edge, rim) = outside[1], outside[-1]
    level = rim - form["wall_mm"] / 2
    radius = outside[1][0] if level <= lowest_mark else Glazed(outside, 0, 1).bare_radius(level)
    check_warning(warnings, THIN_LIP, edge - radius, 2 * form["wall_mm"])
    checked[form["kind"], "thin" if warnings else "sound"] += 1
    checked["thin, and shallower than half its wall"] += bool(warnings) and level <= lowest_mark


def check_lid(form, warnings, card, inside):
    level = inside[-1][1] - form["lid"]["flange_mm"]
    radii = [Glazed(inside, 0, -1).bare_radius(level), *(radius for radius, height in inside if height >= level)]
    shift = 2 * min(radii) - card.rows["Flange, at most"][2] - 4 * form["glaze_mm"]
    check_warning(warnings, LOOSE_LID, shift, 2 * form["lid"]["play_mm"] + 2)
    checked["loose" if warnings else "snug"] += 1


def check_form(form, clay):
    code, printed, error, page = run({"clays": [clay], "forms": [form]})
    if code != 0:
        # Some of these jars can't take a lid. The counts at the end show that enough can.
        assert form["kind"] == "jar", error
        return

    templates, warnings = read_templates(page), read_warnings(page, printed)
    check_lip(form, warnings["No. 1"], resized(templates["No. 1, trimming"], clay, "trimming", "fired"))
    if form["kind"] == "jar":
        inside = resized(templates["No. 1, wet inside"], clay, "wet", "fired")
        check_lid(form, warnings["Lid for No. 1"], read_cards(page, printed)["Lid for No. 1"], inside)


def form_of(draw, kind, marks, **fields):
    outline = outline_of(marks)
    form = {"name": "Drawn", "kind": kind, "clays": ["Clay"], "outline": outline, "glaze_mm": draw.randint(0, 15) / 10}
    if kind == "jar":
        ranges = {"play_mm": (1, 20), "flange_mm": (10, 120), "overhang_mm": (0, 80)}
        form["lid"] = {name: draw.randint(*tenths) / 10 for name, tenths in ranges.items()}
    return form | {"lines": draw.choice(["smooth", "straight"]), "foot_mm": draw.choice([0, 0.4, 5])} | fields


def lipped_form(draw):
    rise, mouth = draw.randint(2, 12), draw.randint(50, 190)
    marks = [(0, 100), (70, 130), (85, 90), (90, 90), (90 + rise, mouth)]
    if draw.random() < 0.3:
        marks.append((90 + rise + draw.randint(1, 4), mouth))
    wall, capacity = draw.randint(2000, 6000) / 1000, draw.randint(400, 4000)
    return form_of(draw, draw.choice(KINDS), marks, wall_mm=wall, capacities_ml=[capacity])


def slab_form(draw):
    """Has so thick a wall and so thin a floor that the body may not be half a wall deep."""
    marks = [(0, 400), (10, draw.randint(420, 620))]
    fields = {"wall_mm": draw.randint(15, 40), "floor_mm": 1, "capacities_ml": [draw.randint(400, 1200)]}
    return form_of(draw, "bowl", marks, **fields)


check_drawn(check_form, [lipped_form] * 400 + [slab_form] * 40)

cases = [(kind, lip) for kind in KINDS for lip in ("thin", "sound")]
cases += ["thin, and shallower than half its wall", "loose", "snug"]
assert all(checked[case] >= 5 for case in cases), checked
print(dict(checked))
