#!/usr/bin/env python3
"""Measures the printed page as a potter would, with none of the program's own arithmetic.

It reads the templates and cards out of the HTML, shrinks them by the studio's figures, and checks
the rules in NOTES.md, for the example and for some studios that are drawn from a fixed seed.
"""
import bisect
import collections
import json
import math
import os
import pathlib
import random
import re
import subprocess

EXAMPLE = pathlib.Path(__file__).resolve().parent.parent / "examples" / "studio.json"
STAGES = ["wet", "trimming", "fired"]
DEFAULT_LID = {"play_mm": 0.5, "flange_mm": 6, "overhang_mm": 2, "rise_mm": 8}
checked = collections.Counter()


def read_points(svg, tag):
    return [tuple(map(float, pair.split(","))) for pair in re.search(f'<{tag} points="(.*?)"', svg)[1].split()]


def read_templates(page):
    """Returns each template's working edge, as (radius, height) in printed millimeters."""
    parts = collections.defaultdict(list)
    for name, svg in re.findall(r"<figcaption>([^:<]*).*?(<svg.*?</svg>)", page, re.S):
        parts[name].append(svg)

    templates = {}
    for name, svgs in parts.items():
        edge, cutout = read_points(svgs[0], "polyline"), read_points(svgs[0], "polygon")
        assert cutout[: len(edge)] == edge, f"{name} isn't cut along its working edge"
        assert all(read_points(svg, "polyline") == edge for svg in svgs), f"{name}'s parts differ"
        check_windows(name, [read_window(name, svg) for svg in svgs], cutout)
        templates[name] = [(x, edge[0][1] - y) for x, y in edge]
    return templates


def read_window(name, svg):
    width, height, box = re.search(r'width="(\d+)mm" height="(\d+)mm" viewBox="(.*?)"', svg).groups()
    assert box.split()[2:] == [width, height], f"{name} isn't full size"
    assert int(width) <= 186 and int(height) <= 250, f"{name} doesn't fit the paper"
    x, y = map(int, box.split()[:2])
    return (x, x + int(width)), (y, y + int(height))


def check_windows(name, windows, cutout):
    """Checks that a template's parts make a full grid, which overlaps and has the whole cutout."""
    columns, rows = (sorted(set(spans)) for spans in zip(*windows))
    assert windows == [(column, row) for row in rows for column in columns], f"{name} lacks a part"
    for spans, places in zip((columns, rows), zip(*cutout)):
        assert spans[0][0] < min(places) and max(places) < spans[-1][1], f"{name} runs off the paper"
        assert all(before[1] - after[0] == 10 for before, after in zip(spans, spans[1:]))
    checked["templates in parts"] += len(windows) > 1


Card = collections.namedtuple("Card", "grams holds rows")


def read_card(text, row_pattern):
    """`int` refuses any length that isn't whole."""
    holds = re.search(r"it holds ([\d.]+) ml", text)
    rows = {label: [int(cell) for cell in cells] for label, *cells in re.findall(row_pattern, text)}
    return Card(int(re.search(r"Weigh out (\d+) g", text)[1]), holds and float(holds[1]), rows)


def read_cards(page, printed):
    """Returns each card, which has to be the same on the page and in the terminal."""
    row = r"<tr><td>(.*?)</td><td>(.*?)</td><td>(.*?)</td><td>(.*?)</td>"
    cards = {title: read_card(card, row) for title, card in re.findall(r"<h3>(.*?):(.*?)</table>", page, re.S)}
    blocks = re.findall(r"^((?:Lid for )?No\. \d+):(.*?\n)$", printed + "\n", re.S | re.M)
    assert cards == {title: read_card(card, r"  (.*?) +(\d+) +(\d+) +(\d+)\n") for title, card in blocks}
    return cards


def left(clay, stage):
    """Returns the shares of the wet width and height that are left at a stage."""
    figures = clay["shrinkage"], clay.get("height_shrinkage", clay["shrinkage"])
    return [1 if stage == "wet" else 1 - each[stage + "_percent"] / 100 for each in figures]


def resized(edge, clay, start, end):
    across, up = (after / before for after, before in zip(left(clay, end), left(clay, start)))
    return [(radius * across, height * up) for radius, height in edge]


def volume(edge):
    """Returns milliliters, by Simpson's rule on each line."""
    lines = zip(edge, edge[1:])
    return sum(math.pi * (y - v) * (u * u + (u + x) ** 2 + x * x) / 6 for (u, v), (x, y) in lines) / 1000


class Glazed:
    """A surface as closely spaced dots, each with a ball of glaze on it. `side` is 1 for outside."""

    def __init__(self, edge, glaze, side):
        self.glaze, self.side, self.dots = glaze, side, []
        for (u, v), (x, y) in zip(edge, edge[1:]):
            steps = 1 + int(math.hypot(x - u, y - v) / 0.05)
            self.dots += [(v + (y - v) * i / steps, u + (x - u) * i / steps) for i in range(steps)]
        self.dots.append(edge[-1][::-1])
        self.top = edge[-1][1]

    def radius(self, height):
        low, high = (bisect.bisect(self.dots, (height + way * self.glaze,)) for way in (-1, 1))
        reaches = [
            self.side * radius + math.sqrt(max(self.glaze**2 - (at - height) ** 2, 0))
            for at, radius in self.dots[low:high]
        ]
        return self.side * max([self.side * self.bare_radius(height), *reaches])

    def bare_radius(self, height):
        above = bisect.bisect(self.dots, (height,))
        if above in (0, len(self.dots)):
            return self.dots[max(above - 1, 0)][1]
        (v, u), (y, x) = self.dots[above - 1 : above + 1]
        return u + (x - u) * (height - v) / (y - v)


def heights(low, high, steps=300):
    return [low + (high - low) * i / steps for i in range(steps + 1)]


def widest(edge):
    return 2 * max(radius for radius, _ in edge)


def belly_of(form, inside, outside):
    """Returns the widest that a fired outside gets within a wall's thickness of the inside's widest."""
    floor, surface = outside[-1][1] - inside[-1][1], Glazed(outside, 0, 1)
    middles = [floor + height for radius, height in inside if 2 * radius == widest(inside)]
    low_and_high = [(middle - form["wall_mm"], middle + form["wall_mm"]) for middle in middles]
    radii = [surface.bare_radius(end) for ends in low_and_high for end in ends]
    radii += [radius for radius, height in outside if any(low <= height <= high for low, high in low_and_high)]
    return 2 * max(radii)


def distance_to(edge, radius, height):
    distances = []
    for (u, v), (x, y) in zip(edge, edge[1:]):
        along = ((radius - u) * (x - u) + (height - v) * (y - v)) / ((x - u) ** 2 + (y - v) ** 2 or 1)
        along = min(max(along, 0), 1)
        distances.append(math.hypot(u + along * (x - u) - radius, v + along * (y - v) - height))
    return min(distances)


def last_where(is_true, low, high):
    """Finds by bisection where something stops being true. Returns `low` if it never is."""
    while abs(high - low) > 1e-6:
        middle = (low + high) / 2
        low, high = (middle, high) if is_true(middle) else (low, middle)
    return low


def clay_around(outside, radius, depth):
    """Returns the least clay, in any direction, between the outside and an upright hollow in its foot."""
    over_roof = [abs(height - depth) for at, height in outside if at <= radius]
    return min([distance_to(outside, radius, depth), *over_roof])


def foot_hollow_of(form, outside):
    """Returns the diameter of the hollow in a fired foot, or None if it's solid."""
    (base, _), wall, depth = outside[0], form["wall_mm"], form.get("foot_mm", 0)
    radius = base - wall
    if clay_around(outside, radius, depth) < wall - 0.1:
        radius = last_where(lambda tried: clay_around(outside, tried, depth) >= wall, 0, radius)
    return 2 * radius if radius >= 0.25 else None


def at_each_stage(clay, rib, trimmed):
    """Yields the inside, the outside, and what a fired width and a fired height of 1 measure."""
    for stage in STAGES:
        [unit] = resized([(1, 1)], clay, "fired", stage)
        yield resized(rib, clay, "wet", stage), resized(trimmed, clay, "trimming", stage), *unit


def check_rows(rows, measured):
    """Checks that there's a row for each length that was measured at each stage, and no other."""
    assert list(rows) == list(measured[0]), f"the rows are {list(rows)}"
    for label, figures in rows.items():
        lengths = [stage[label] for stage in measured]
        assert all(abs(a - b) <= 0.503 for a, b in zip(figures, lengths)), f"{label}: {figures}, {lengths}"


def piece_lengths(form, belly, foot_hollow, inside, outside, across, up):
    lengths = {"Gauge: mouth, inside": 2 * inside[-1][0], "Gauge: depth, inside": inside[-1][1]}
    if belly:
        lengths |= {"Belly, inside": widest(inside), "Belly, outside": belly * across}

    # An outside template starts with its upright foot, even if that has no height.
    (base, _), (top_of_foot, foot) = outside[:2]
    assert base == top_of_foot and abs(foot / up - form.get("foot_mm", 0)) < 0.003
    below = outside[-1][1] - inside[-1][1]
    assert abs((below - foot) / up - form.get("floor_mm", form["wall_mm"])) < 0.005
    wall = form["wall_mm"] * across
    lengths |= {"Rim, outside": 2 * outside[-1][0], "Whole height": outside[-1][1], "Wall": wall, "Floor": below - foot}
    if foot == 0:
        return lengths | {"Base, outside": 2 * base}

    lengths |= {"Floor and foot": below, "Foot, height": foot, "Foot, outside": 2 * base}
    return lengths | ({"Foot, inside": foot_hollow * across} if foot_hollow else {})


def lid_lengths(inside, outside, _across, _up):
    return {
        "Flange, depth": outside[-1][1] - outside[-2][1],
        "Whole height": outside[-1][1],
        "Wall": outside[-1][0] - inside[-1][0],
        "Gauge: mouth, inside": 2 * inside[-1][0],
        "Gauge: depth, inside": inside[-1][1],
    }


def check_wall(form, inside, outside):
    """Checks that the wall fits between a pot's fired templates, with none to spare."""
    floor = outside[-1][1] - inside[-1][1]
    thinner, thicker = (Glazed(outside, form["wall_mm"] + more, -1) for more in (-0.1, 0.1))
    assert all(radius <= thinner.radius(floor + height) for radius, height in inside), "the wall is too thin"
    assert inside[-1][0] >= thicker.radius(outside[-1][1]), "the wall is too thick"


def on_scale(grams, bare, step):
    """Of the scale's marks that are enough for the bare piece, returns the nearest, or the higher of two."""
    marks = [mark for mark in range(0, grams + 2 * step, step) if mark >= bare]
    return min(marks, key=lambda mark: (abs(mark - grams), -mark))


def check_weight(studio, card, rib, trimmed, clay):
    body = volume(resized(trimmed, clay, "trimming", "wet")) - volume(rib)
    bare = body * clay.get("wet_grams_per_ml", 1.9)
    grams = bare * (1 + studio.get("waste_percent", 20) / 100)
    step = studio.get("scale_step_g", 1)
    assert card.grams % step == 0 and card.grams >= bare - 0.1, f"{card.grams} g for a piece of {bare}"

    # The page is measured to a tenth of a gram, either way.
    allowed = [on_scale(math.ceil(grams + error), bare + error, step) for error in (-0.1, 0.1)]
    assert card.grams in allowed, f"it needs {grams} g, and not {card.grams}"
    checked["weights rounded down"] += card.grams < grams - 1
    checked["weights kept from falling short"] += card.grams - grams > step / 2 + 1.1


def check_piece_rows(form, clay, card, rib, trimmed):
    stages = list(at_each_stage(clay, rib, trimmed))
    inside, outside, *_ = stages[-1]
    diameters = [mark["diameter"] for mark in form["outline"]]
    has_belly = diameters != sorted(diameters) and widest(rib) - 2 * rib[-1][0] > 0.499
    belly = belly_of(form, inside, outside) if has_belly else None
    foot_hollow = foot_hollow_of(form, outside)
    check_rows(card.rows, [piece_lengths(form, belly, foot_hollow, *stage) for stage in stages])


def check_piece(studio, form, clay, wanted, card, rib, trimmed):
    *_, (fired_inside, fired_outside, _, _) = at_each_stage(clay, rib, trimmed)

    # A studio that asks for less than 0.1% is measured more finely, and held to it.
    tolerance = min(studio.get("tolerance_percent", 2) / 100, 0.001)
    inside = Glazed(fired_inside, form["glaze_mm"], -1)
    levels = heights(form["glaze_mm"], inside.top - form.get("headroom_mm", 0), round(0.3 / tolerance))
    holds = volume([(inside.radius(level), level) for level in levels])
    assert abs(holds / wanted - 1) <= tolerance, f"it holds {holds} ml, and not {wanted}"
    assert abs(card.holds - holds) <= 0.05 + wanted * tolerance

    assert abs(card.rows["Gauge: mouth, inside"][0] - 2 * rib[-1][0]) < 1e-6
    assert abs(card.rows["Gauge: depth, inside"][0] - rib[-1][1]) < 1e-6
    check_piece_rows(form, clay, card, rib, trimmed)
    check_wall(form, fired_inside, fired_outside)
    check_weight(studio, card, rib, trimmed, clay)
    checked["pieces"] += 1


def check_wet_outside(clay, wet, trimmed):
    shrunk = resized(wet, clay, "wet", "trimming")
    assert len(shrunk) == len(trimmed) and all(math.dist(a, b) < 0.002 for a, b in zip(shrunk, trimmed))


def check_lid(studio, form, clay, card, jar_rib, jar_trimmed, rib, trimmed):
    style, rows = DEFAULT_LID | form.get("lid", {}), dict(card.rows)
    flanges, covers = rows.pop("Flange, at most"), rows.pop("Cover, at least")
    stages = list(at_each_stage(clay, rib, trimmed))
    check_rows(rows, [lid_lengths(*stage) for stage in stages])

    jar = Glazed(resized(jar_rib, clay, "wet", "fired"), form["glaze_mm"], -1)
    mouth = 2 * min(jar.radius(level) for level in heights(jar.top - style["flange_mm"], jar.top))
    rim = 2 * resized(jar_trimmed, clay, "trimming", "fired")[-1][0]
    for flange, cover, (_, outside, across, _) in zip(flanges, covers, stages):
        spare = mouth - flange / across - 2 * form["glaze_mm"] - 2 * style["play_mm"]
        assert -0.01 <= spare < 2, f"the lid has {spare} mm to spare, beyond its play"
        assert cover / across > mouth + 2 * form["wall_mm"]
        assert -0.01 <= cover / across - rim - 2 * style["overhang_mm"] < 1.01

        # Each figure is rounded to the safe side by itself, so it can be a step from the template.
        assert abs(flange - 2 * outside[-1][0]) < 1.1 and abs(cover - widest(outside)) < 1.1
    assert (flanges[1], covers[1]) == (2 * trimmed[-1][0], widest(trimmed))

    inside, outside, *_ = stages[-1]
    assert abs(outside[-1][1] - outside[-2][1] - style["flange_mm"]) < 0.003
    assert abs(outside[-1][1] - style["rise_mm"] - form["wall_mm"] - style["flange_mm"]) < 0.005
    check_wall(form, inside, outside)
    check_weight(studio, card, rib, trimmed, clay)
    checked["lids"] += 1


def seat_of(foot_radius, large):
    """Lowers a foot into a bowl, and returns the height at which it stops."""
    levels = heights(large.top + large.glaze, large.glaze, 1000)
    for passed, stopped in zip(levels, levels[1:]):
        if large.radius(stopped) < foot_radius:
            while passed - stopped > 1e-5:
                middle = (passed + stopped) / 2
                passed, stopped = (passed, middle) if large.radius(middle) < foot_radius else (middle, stopped)
            return passed
    return large.glaze


def stand(form, clay, large_rib, small_trimmed, slack=0):
    """Lowers the small bowl into the large one, with its foot narrower and lower by `slack`.

    Returns the smallest gap between their glazes on the way, and the share of its body that's in.
    """
    glaze = form["glaze_mm"]
    large = Glazed(resized(large_rib, clay, "wet", "fired"), glaze, -1)
    small = Glazed(resized(small_trimmed, clay, "trimming", "fired"), glaze, 1)
    seat = seat_of(small.dots[0][1] - slack, large) - slack
    bottom, top = max(form.get("foot_mm", 0) - glaze, 0), small.top + glaze

    # Each height of the small bowl has passed all of the large one that's above it.
    gap = opening = math.inf
    for level in sorted([top, *heights(large.top + glaze - seat, bottom, 1000)], reverse=True):
        if seat + level > large.top + glaze + 1e-9:
            continue
        opening = min(opening, large.radius(seat + level))
        if bottom - 1e-9 <= level <= top:
            gap = min(gap, opening - small.radius(level))
    return gap, (large.top + glaze - seat - bottom) / (top - bottom)


def print_page(studio):
    """Returns the page, and what's printed in the terminal."""
    pathlib.Path("studio.json").write_text(json.dumps(studio))
    printed = subprocess.check_output([os.environ["PROGRAM"], "studio.json", "-o", "page.html"], encoding="utf-8")
    return pathlib.Path("page.html").read_text(encoding="utf-8"), printed


def check_studio(studio):
    page, printed = print_page(studio)
    templates, cards, sections = read_templates(page), read_cards(page, printed), iter(page.split("<section>")[1:])
    clays = {clay["name"]: clay for clay in studio["clays"]}
    number = 0
    for form in studio["forms"]:
        for clay in (clays[name] for name in form["clays"]):
            ribs, outsides = [], []
            for wanted in sorted(form["capacities_ml"], reverse=True):
                number += 1
                name = f"No. {number}"
                ribs.append(templates[f"{name}, wet inside"])
                outsides.append(templates[f"{name}, trimming"])
                check_piece(studio, form, clay, wanted, cards[name], ribs[-1], outsides[-1])
                if form["kind"] == "jar":
                    check_wet_outside(clay, templates[f"{name}, wet outside"], outsides[-1])
                    lid = templates[f"{name} lid, wet inside"], templates[f"{name} lid, trimming"]
                    check_lid(studio, form, clay, cards[f"Lid for {name}"], ribs[-1], outsides[-1], *lid)

            section = next(sections)
            if form["kind"] == "bowl":
                gap = min(stand(form, clay, *pair)[0] for pair in zip(ribs, outsides[1:]))
                nests = "A nesting set" in section
                assert gap >= 0.99 if nests else gap < 1.1, f"the gap is {gap} mm"
                checked["nesting" if nests else "not nesting"] += 1


def drawn_clay(draw):
    across, up = ({"trimming_percent": draw.randint(2, 8), "fired_percent": draw.randint(8, 22)} for _ in range(2))
    return {"name": "Clay", "shrinkage": across, "height_shrinkage": up}


def drawn_studio(draw):
    studio = json.loads(EXAMPLE.read_text(encoding="utf-8"))
    for clay in studio["clays"]:
        clay["shrinkage"] = {"trimming_percent": draw.randint(2, 8), "fired_percent": draw.randint(8, 22)}
    for form in studio["forms"]:
        smallest = draw.randint(50, 900) + (300 if form["kind"] == "jar" else 0)
        form["capacities_ml"] = [smallest, round(smallest * draw.uniform(1.1, 2))]
        form["wall_mm"] = draw.randint(25, 50) / 10
        form["glaze_mm"] = draw.randint(3, 15) / 10
        form["lines"] = draw.choice(["smooth", "straight"])
    return studio


def with_own_figures(studio, draw):
    """Also draws the figures that the example leaves at their defaults, or never varies."""
    studio["waste_percent"] = draw.randint(0, 60)
    for form in studio["forms"]:
        form["foot_mm"] = draw.choice([0, 0.4, 4.5, 9])
        form["floor_mm"] = draw.randint(30, 80) / 10
        if form["kind"] == "jar":
            form["capacities_ml"].append(draw.randint(8000, 20_000))
            ranges = {"play_mm": (1, 20), "flange_mm": (20, 90), "overhang_mm": (0, 80), "rise_mm": (0, 250)}
            form["lid"] = {name: draw.randint(*tenths) / 10 for name, tenths in ranges.items()}
    return studio


def angular_studio():
    """Has a flat shoulder, a flat lip and a pointed foot, at the finest tolerance."""
    outlines = {
        "Shoulder": [(0, 150), (150, 160), (152, 70), (180, 70)],
        "Lip": [(0, 80), (50, 86), (54, 150), (62, 156)],
        "Point": [(0, 4), (60, 150)],
    }
    common = {"kind": "cup", "clays": ["Icheon"], "capacities_ml": [500, 5000], "lines": "straight"}
    common |= {"wall_mm": 4, "floor_mm": 8, "foot_mm": 4, "glaze_mm": 1}
    forms = [
        {"name": name, "outline": [{"height": height, "diameter": width} for height, width in marks], **common}
        for name, marks in outlines.items()
    ]
    return json.loads(EXAMPLE.read_text(encoding="utf-8")) | {"tolerance_percent": 0.01, "forms": forms}


def upright_studio():
    """Has cylinders in enough sizes that some of their ribs lean in."""
    outline = [{"height": 0, "diameter": 70}, {"height": 80, "diameter": 70}]
    common = {"clays": ["Icheon"], "outline": outline, "wall_mm": 4, "glaze_mm": 0.8, "foot_mm": 5}
    forms = [
        {"name": kind, "kind": kind, "capacities_ml": [*range(150, 400, 10)], **common}
        for kind in ["cup", "jar"]
    ]
    return json.loads(EXAMPLE.read_text(encoding="utf-8")) | {"forms": forms}


if __name__ == "__main__":
    check_studio(angular_studio())
    check_studio(upright_studio())
    check_studio(json.loads(EXAMPLE.read_text(encoding="utf-8")))
    draw = random.Random(1)
    for _ in range(20):
        check_studio(drawn_studio(draw))
    for _ in range(10):
        check_studio(with_own_figures(drawn_studio(draw), draw))
    for step, waste in [(2, 0), (7, 20), (10, 1), (25, 500), (50, 20), (50, 5), (333, 20), (1000, 20)]:
        check_studio(drawn_studio(draw) | {"scale_step_g": step, "waste_percent": waste})
    kinds = ["pieces", "lids", "nesting", "not nesting", "templates in parts"]
    kinds += ["weights rounded down", "weights kept from falling short"]
    assert all(checked[kind] >= 3 for kind in kinds), checked
    print(dict(checked))
