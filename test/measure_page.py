#!/usr/bin/env python3
"""Measures the printed page as a potter would, with none of the program's own arithmetic.

It reads the templates and cards out of the HTML, shrinks them by the studio's figures, and checks
the rules in NOTES.md, for the example and for some studios that are drawn from a fixed seed.
"""
import bisect
import collections
import json
import math
import os
import pathlib
import random
import re
import subprocess

EXAMPLE = pathlib.Path(__file__).resolve().parent.parent / "examples" / "studio.json"
checked = collections.Counter()


def read_templates(page):
    """Returns each template's working edge, as (radius, height) in printed millimeters."""
    templates = {}
    for name, svg in re.findall(r"<figcaption>([^:<]*).*?(<svg.*?</svg>)", page, re.S):
        width, height, box = re.search(r'width="(\d+)mm" height="(\d+)mm" viewBox="(.*?)"', svg).groups()
        assert box.split()[2:] == [width, height], f"{name} isn't full size"
        assert int(width) <= 186 and int(height) <= 250, f"{name} doesn't fit the paper"
        pairs = [pair.split(",") for pair in re.search(r'<polyline points="(.*?)"', svg)[1].split()]
        templates[name] = [(float(x), float(pairs[0][1]) - float(y)) for x, y in pairs]
    return templates


def read_cards(page):
    """Returns each card's grams and rows. `int` refuses any length that isn't whole."""
    cards = {}
    for title, card in re.findall(r"<h3>(.*?):(.*?)</table>", page, re.S):
        rows = re.findall(r"<tr><td>(.*?)</td><td>(.*?)</td><td>(.*?)</td><td>(.*?)</td>", card)
        cards[title] = {label: [int(cell) for cell in cells] for label, *cells in rows}
        cards[title]["grams"] = int(re.search(r"Weigh out (\d+) g", card)[1])
    return cards


def left(clay, stage):
    """Returns the shares of the wet width and height that are left at a stage."""
    figures = clay["shrinkage"], clay.get("height_shrinkage", clay["shrinkage"])
    return [1 if stage == "wet" else 1 - each[stage + "_percent"] / 100 for each in figures]


def resized(edge, clay, start, end):
    across, up = (after / before for after, before in zip(left(clay, end), left(clay, start)))
    return [(radius * across, height * up) for radius, height in edge]


def volume(edge):
    """Returns milliliters, by Simpson's rule on each line."""
    lines = zip(edge, edge[1:])
    return sum(math.pi * (y - v) * (u * u + (u + x) ** 2 + x * x) / 6 for (u, v), (x, y) in lines) / 1000


class Glazed:
    """A surface as closely spaced dots, each with a ball of glaze on it. `side` is 1 for outside."""

    def __init__(self, edge, glaze, side):
        self.glaze, self.side, self.dots = glaze, side, []
        for (u, v), (x, y) in zip(edge, edge[1:]):
            steps = 1 + int(math.hypot(x - u, y - v) / 0.05)
            self.dots += [(v + (y - v) * i / steps, u + (x - u) * i / steps) for i in range(steps)]
        self.dots.append(edge[-1][::-1])
        self.top = edge[-1][1]

    def radius(self, height):
        low, high = (bisect.bisect(self.dots, (height + way * self.glaze,)) for way in (-1, 1))
        return self.side * max(
            self.side * radius + math.sqrt(max(self.glaze**2 - (at - height) ** 2, 0))
            for at, radius in self.dots[low:high]
        )


def heights(low, high, steps=300):
    return [low + (high - low) * i / steps for i in range(steps + 1)]


def check_weight(card, rib, trimmed, clay):
    body = volume(resized(trimmed, clay, "trimming", "wet")) - volume(rib)
    assert -0.1 <= card["grams"] - body * clay.get("wet_grams_per_ml", 1.9) * 1.2 < 1.1


def check_piece(form, clay, wanted, card, rib, trimmed):
    glaze = form["glaze_mm"]
    inside = Glazed(resized(rib, clay, "wet", "fired"), glaze, -1)
    levels = heights(glaze, inside.top - form.get("headroom_mm", 0))
    holds = volume([(inside.radius(level), level) for level in levels])
    assert abs(holds / wanted - 1) <= 0.001, f"it holds {holds} ml, and not {wanted}"

    assert abs(card["Gauge: mouth, inside"][0] - 2 * rib[-1][0]) < 1e-6
    assert abs(card["Gauge: depth, inside"][0] - rib[-1][1]) < 1e-6
    assert abs(card["Rim, outside"][1] - 2 * trimmed[-1][0]) <= 0.501
    assert abs(card["Whole height"][1] - trimmed[-1][1]) <= 0.501
    check_weight(card, rib, trimmed, clay)
    checked["pieces"] += 1


def check_lid(form, clay, card, jar_rib, rib, trimmed):
    jar = Glazed(resized(jar_rib, clay, "wet", "fired"), form["glaze_mm"], -1)
    mouth = 2 * min(jar.radius(level) for level in heights(jar.top - 6, jar.top))
    for column, stage in enumerate(["wet", "trimming"]):
        shrink = left(clay, "fired")[0] / left(clay, stage)[0]
        spare = mouth - card["Flange, at most"][column] * shrink - 2 * form["glaze_mm"]
        assert 0.99 <= spare < 3, f"the lid has {spare} mm to spare"
        assert card["Cover, at least"][column] * shrink > mouth + 2 * form["wall_mm"]
    assert 2 * trimmed[-1][0] == card["Flange, at most"][1]
    check_weight(card, rib, trimmed, clay)
    checked["lids"] += 1


def smallest_gap(form, clay, large_rib, small_trimmed):
    """Stands the small bowl in the large one, and measures between their glazes."""
    glaze, foot = form["glaze_mm"], form["foot_mm"]
    large = Glazed(resized(large_rib, clay, "wet", "fired"), glaze, -1)
    small = Glazed(resized(small_trimmed, clay, "trimming", "fired"), glaze, 1)
    seat = next(at for at in heights(glaze, large.top, 5000) if large.radius(at) >= small.dots[0][1])
    levels = heights(foot - glaze, min(small.top, large.top - seat))
    return min(large.radius(seat + level) - small.radius(level) for level in levels)


def check_studio(studio):
    pathlib.Path("studio.json").write_text(json.dumps(studio))
    subprocess.run([os.environ["PROGRAM"], "studio.json", "-o", "page.html"], check=True, stdout=subprocess.DEVNULL)
    page = pathlib.Path("page.html").read_text(encoding="utf-8")
    templates, cards, sections = read_templates(page), read_cards(page), iter(page.split("<section>")[1:])
    clays = {clay["name"]: clay for clay in studio["clays"]}
    number = 0
    for form in studio["forms"]:
        for clay in (clays[name] for name in form["clays"]):
            ribs, outsides = [], []
            for wanted in sorted(form["capacities_ml"], reverse=True):
                number += 1
                name = f"No. {number}"
                ribs.append(templates[f"{name}, wet inside"])
                outsides.append(templates[f"{name}, trimming"])
                check_piece(form, clay, wanted, cards[name], ribs[-1], outsides[-1])
                if form["kind"] == "jar":
                    lid = templates[f"{name} lid, wet inside"], templates[f"{name} lid, trimming"]
                    check_lid(form, clay, cards[f"Lid for {name}"], ribs[-1], *lid)

            section = next(sections)
            if form["kind"] == "bowl":
                gap = min(smallest_gap(form, clay, *pair) for pair in zip(ribs, outsides[1:]))
                nests = "A nesting set" in section
                assert gap >= 0.99 if nests else gap < 1.1, f"the gap is {gap} mm"
                checked["nesting" if nests else "not nesting"] += 1


def drawn_studio(draw):
    studio = json.loads(EXAMPLE.read_text(encoding="utf-8"))
    for clay in studio["clays"]:
        clay["shrinkage"] = {"trimming_percent": draw.randint(2, 8), "fired_percent": draw.randint(8, 22)}
    for form in studio["forms"]:
        smallest = draw.randint(50, 900) + (300 if form["kind"] == "jar" else 0)
        form["capacities_ml"] = [smallest, round(smallest * draw.uniform(1.1, 2))]
        form["wall_mm"] = draw.randint(25, 50) / 10
        form["glaze_mm"] = draw.randint(3, 15) / 10
        form["lines"] = draw.choice(["smooth", "straight"])
    return studio


check_studio(json.loads(EXAMPLE.read_text(encoding="utf-8")))
draw = random.Random(1)
for _ in range(20):
    check_studio(drawn_studio(draw))
assert all(checked[kind] >= 3 for kind in ["pieces", "lids", "nesting", "not nesting"]), checked
print(dict(checked))
