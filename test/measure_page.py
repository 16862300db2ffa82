#!/usr/bin/env python3
"""Measures the printed page as a potter would, with none of the program's own arithmetic.

It reads the templates and cards out of the HTML, shrinks them by the studio's figures, and checks
the rules in NOTES.md, for the example and for some studios that are drawn from a fixed seed.
"""
import collections
import math
import random
import re

from shared.geometry import Glazed, heights, resized, widest
from shared.page import read_cards, read_templates
from shared.program import make
from shared.rows import at_each_stage, check_piece_rows, check_rows
from shared.stacking import stand
from shared.studios import example, outline_of

DEFAULT_LID = {"play_mm": 0.5, "flange_mm": 6, "overhang_mm": 2, "rise_mm": 8}
checked = collections.Counter()


def volume(edge):
    """Returns milliliters, by Simpson's rule on each line."""
    lines = zip(edge, edge[1:])
    return sum(math.pi * (y - v) * (u * u + (u + x) ** 2 + x * x) / 6 for (u, v), (x, y) in lines) / 1000


def lid_lengths(inside, outside, _across, _up):
    return {
        "Flange, depth": outside[-1][1] - outside[-2][1],
        "Whole height": outside[-1][1],
        "Wall": outside[-1][0] - inside[-1][0],
        "Gauge: mouth, inside": 2 * inside[-1][0],
        "Gauge: depth, inside": inside[-1][1],
    }


def check_wall(form, inside, outside):
    """Checks that the wall fits between a pot's fired templates, with none to spare."""
    floor = outside[-1][1] - inside[-1][1]
    thinner, thicker = (Glazed(outside, form["wall_mm"] + more, -1) for more in (-0.1, 0.1))
    assert all(radius <= thinner.radius(floor + height) for radius, height in inside), "the wall is too thin"
    assert inside[-1][0] >= thicker.radius(outside[-1][1]), "the wall is too thick"


def on_scale(grams, bare, step):
    """Of the scale's marks that are enough for the bare piece, returns the nearest, or the higher of two."""
    marks = [mark for mark in range(0, grams + 2 * step, step) if mark >= bare]
    return min(marks, key=lambda mark: (abs(mark - grams), -mark))


def check_weight(studio, card, rib, trimmed, clay):
    body = volume(resized(trimmed, clay, "trimming", "wet")) - volume(rib)
    bare = body * clay.get("wet_grams_per_ml", 1.9)
    grams = bare * (1 + studio.get("waste_percent", 20) / 100)
    step = studio.get("scale_step_g", 1)
    assert card.grams % step == 0 and card.grams >= bare - 0.1, f"{card.grams} g for a piece of {bare}"

    # The page is measured to a tenth of a gram, either way.
    allowed = [on_scale(math.ceil(grams + error), bare + error, step) for error in (-0.1, 0.1)]
    assert card.grams in allowed, f"it needs {grams} g, and not {card.grams}"
    checked["weights rounded down"] += card.grams < grams - 1
    checked["weights kept from falling short"] += card.grams - grams > step / 2 + 1.1


def check_piece(studio, form, clay, wanted, card, rib, trimmed):
    *_, (fired_inside, fired_outside, _, _) = at_each_stage(clay, rib, trimmed)

    # A studio that asks for less than 0.1% is measured more finely, and held to it.
    tolerance = min(studio.get("tolerance_percent", 2) / 100, 0.001)
    inside = Glazed(fired_inside, form["glaze_mm"], -1)
    levels = heights(form["glaze_mm"], inside.top - form.get("headroom_mm", 0), round(0.3 / tolerance))
    holds = volume([(inside.radius(level), level) for level in levels])
    assert abs(holds / wanted - 1) <= tolerance, f"it holds {holds} ml, and not {wanted}"
    assert abs(card.holds - holds) <= 0.05 + wanted * tolerance

    assert abs(card.rows["Gauge: mouth, inside"][0] - 2 * rib[-1][0]) < 1e-6
    assert abs(card.rows["Gauge: depth, inside"][0] - rib[-1][1]) < 1e-6
    check_piece_rows(form, clay, card, rib, trimmed)
    check_wall(form, fired_inside, fired_outside)
    check_weight(studio, card, rib, trimmed, clay)
    checked["pieces"] += 1


def check_wet_outside(clay, wet, trimmed):
    shrunk = resized(wet, clay, "wet", "trimming")
    assert len(shrunk) == len(trimmed) and all(math.dist(a, b) < 0.002 for a, b in zip(shrunk, trimmed))


def check_lid(studio, form, clay, card, jar_rib, jar_trimmed, rib, trimmed):
    style, rows = DEFAULT_LID | form.get("lid", {}), dict(card.rows)
    flanges, covers = rows.pop("Flange, at most"), rows.pop("Cover, at least")
    stages = list(at_each_stage(clay, rib, trimmed))
    check_rows(rows, [lid_lengths(*stage) for stage in stages])

    jar = Glazed(resized(jar_rib, clay, "wet", "fired"), form["glaze_mm"], -1)
    mouth = 2 * min(jar.radius(level) for level in heights(jar.top - style["flange_mm"], jar.top))
    rim = 2 * resized(jar_trimmed, clay, "trimming", "fired")[-1][0]
    for flange, cover, (_, outside, across, _) in zip(flanges, covers, stages):
        spare = mouth - flange / across - 2 * form["glaze_mm"] - 2 * style["play_mm"]
        assert -0.01 <= spare < 2, f"the lid has {spare} mm to spare, beyond its play"
        assert cover / across > mouth + 2 * form["wall_mm"]
        assert -0.01 <= cover / across - rim - 2 * style["overhang_mm"] < 1.01

        # Each figure is rounded to the safe side by itself, so it can be a step from the template.
        assert abs(flange - 2 * outside[-1][0]) < 1.1 and abs(cover - widest(outside)) < 1.1
    assert (flanges[1], covers[1]) == (2 * trimmed[-1][0], widest(trimmed))

    inside, outside, *_ = stages[-1]
    assert abs(outside[-1][1] - outside[-2][1] - style["flange_mm"]) < 0.003
    assert abs(outside[-1][1] - style["rise_mm"] - form["wall_mm"] - style["flange_mm"]) < 0.005
    check_wall(form, inside, outside)
    check_weight(studio, card, rib, trimmed, clay)
    checked["lids"] += 1


def check_studio(studio):
    page, printed = make(studio)
    templates, cards, sections = read_templates(page), read_cards(page, printed), iter(page.split("<section>")[1:])
    clays = {clay["name"]: clay for clay in studio["clays"]}
    checked["templates in parts"] += len(re.findall(r": row 1 of \d+, column 1 of", page))
    number = 0
    for form in studio["forms"]:
        for clay in (clays[name] for name in form["clays"]):
            ribs, outsides = [], []
            for wanted in sorted(form["capacities_ml"], reverse=True):
                number += 1
                name = f"No. {number}"
                ribs.append(templates[f"{name}, wet inside"])
                outsides.append(templates[f"{name}, trimming"])
                check_piece(studio, form, clay, wanted, cards[name], ribs[-1], outsides[-1])
                if form["kind"] == "jar":
                    check_wet_outside(clay, templates[f"{name}, wet outside"], outsides[-1])
                    lid = templates[f"{name} lid, wet inside"], templates[f"{name} lid, trimming"]
                    check_lid(studio, form, clay, cards[f"Lid for {name}"], ribs[-1], outsides[-1], *lid)

            section = next(sections)
            if form["kind"] == "bowl":
                gap = min(stand(form, clay, *pair)[0] for pair in zip(ribs, outsides[1:]))
                nests = "A nesting set" in section
                assert gap >= 0.99 if nests else gap < 1.1, f"the gap is {gap} mm"
                checked["nesting" if nests else "not nesting"] += 1


def drawn_studio(draw):
    studio = example()
    for clay in studio["clays"]:
        clay["shrinkage"] = {"trimming_percent": draw.randint(2, 8), "fired_percent": draw.randint(8, 22)}
    for form in studio["forms"]:
        smallest = draw.randint(50, 900) + (300 if form["kind"] == "jar" else 0)
        form["capacities_ml"] = [smallest, round(smallest * draw.uniform(1.1, 2))]
        form["wall_mm"] = draw.randint(25, 50) / 10
        form["glaze_mm"] = draw.randint(3, 15) / 10
        form["lines"] = draw.choice(["smooth", "straight"])
    return studio


def with_own_figures(studio, draw):
    """Also draws the figures that the example leaves at their defaults, or never varies."""
    studio["waste_percent"] = draw.randint(0, 60)
    for form in studio["forms"]:
        form["foot_mm"] = draw.choice([0, 0.4, 4.5, 9])
        form["floor_mm"] = draw.randint(30, 80) / 10
        if form["kind"] == "jar":
            form["capacities_ml"].append(draw.randint(8000, 20_000))
            ranges = {"play_mm": (1, 20), "flange_mm": (20, 90), "overhang_mm": (0, 80), "rise_mm": (0, 250)}
            form["lid"] = {name: draw.randint(*tenths) / 10 for name, tenths in ranges.items()}
    return studio


def angular_studio():
    """Has a flat shoulder, a flat lip and a pointed foot, at the finest tolerance."""
    outlines = {
        "Shoulder": [(0, 150), (150, 160), (152, 70), (180, 70)],
        "Lip": [(0, 80), (50, 86), (54, 150), (62, 156)],
        "Point": [(0, 4), (60, 150)],
    }
    common = {"kind": "cup", "clays": ["Icheon"], "capacities_ml": [500, 5000], "lines": "straight"}
    common |= {"wall_mm": 4, "floor_mm": 8, "foot_mm": 4, "glaze_mm": 1}
    forms = [{"name": name, "outline": outline_of(marks), **common} for name, marks in outlines.items()]
    return example() | {"tolerance_percent": 0.01, "forms": forms}


def upright_studio():
    """Has cylinders in enough sizes that some of their ribs lean in."""
    outline = [{"height": 0, "diameter": 70}, {"height": 80, "diameter": 70}]
    common = {"clays": ["Icheon"], "outline": outline, "wall_mm": 4, "glaze_mm": 0.8, "foot_mm": 5}
    forms = [
        {"name": kind, "kind": kind, "capacities_ml": [*range(150, 400, 10)], **common}
        for kind in ["cup", "jar"]
    ]
    return example() | {"forms": forms}


check_studio(angular_studio())
check_studio(upright_studio())
check_studio(example())
draw = random.Random(1)
for _ in range(20):
    check_studio(drawn_studio(draw))
for _ in range(10):
    check_studio(with_own_figures(drawn_studio(draw), draw))
for step, waste in [(2, 0), (7, 20), (10, 1), (25, 500), (50, 20), (50, 5), (333, 20), (1000, 20)]:
    check_studio(drawn_studio(draw) | {"scale_step_g": step, "waste_percent": waste})
kinds = ["pieces", "lids", "nesting", "not nesting", "templates in parts"]
kinds += ["weights rounded down", "weights kept from falling short"]
assert all(checked[kind] >= 3 for kind in kinds), checked
print(dict(checked))
