"""Works out each row of a piece's card from its templates."""
from .geometry import Glazed, distance_to, last_where, resized, widest

STAGES = ["wet", "trimming", "fired"]


def belly_of(form, inside, outside):
    """Returns the widest that a fired outside gets within a wall's thickness of the inside's widest."""
    floor, surface = outside[-1][1] - inside[-1][1], Glazed(outside, 0, 1)
    middles = [floor + height for radius, height in inside if 2 * radius == widest(inside)]
    low_and_high = [(middle - form["wall_mm"], middle + form["wall_mm"]) for middle in middles]
    radii = [surface.bare_radius(end) for ends in low_and_high for end in ends]
    radii += [radius for radius, height in outside if any(low <= height <= high for low, high in low_and_high)]
    return 2 * max(radii)


def clay_around(outside, radius, depth):
    """Returns the least clay, in any direction, between the outside and an upright hollow in its foot."""
    over_roof = [abs(height - depth) for at, height in outside if at <= radius]
    return min([distance_to(outside, radius, depth), *over_roof])


def foot_hollow_of(form, outside):
    """Returns the diameter of the hollow in a fired foot, or None if it's solid."""
    (base, _), wall, depth = outside[0], form["wall_mm"], form.get("foot_mm", 0)
    radius = base - wall
    if clay_around(outside, radius, depth) < wall - 0.1:
        radius = last_where(lambda tried: clay_around(outside, tried, depth) >= wall, 0, radius)
    return 2 * radius if radius >= 0.25 else None


def at_each_stage(clay, rib, trimmed):
    """Yields the inside, the outside, and what a fired width and a fired height of 1 measure."""
    for stage in STAGES:
        [unit] = resized([(1, 1)], clay, "fired", stage)
        yield resized(rib, clay, "wet", stage), resized(trimmed, clay, "trimming", stage), *unit


def check_rows(rows, measured):
    """Checks that there's a row for each length that was measured at each stage, and no other."""
    assert list(rows) == list(measured[0]), f"the rows are {list(rows)}"
    for label, figures in rows.items():
        lengths = [stage[label] for stage in measured]
        assert all(abs(a - b) <= 0.503 for a, b in zip(figures, lengths)), f"{label}: {figures}, {lengths}"


def piece_lengths(form, belly, foot_hollow, inside, outside, across, up):
    lengths = {"Gauge: mouth, inside": 2 * inside[-1][0], "Gauge: depth, inside": inside[-1][1]}
    if belly:
        lengths |= {"Belly, inside": widest(inside), "Belly, outside": belly * across}

    # An outside template starts with its upright foot, even if that has no height.
    (base, _), (top_of_foot, foot) = outside[:2]
    assert base == top_of_foot and abs(foot / up - form.get("foot_mm", 0)) < 0.003
    below = outside[-1][1] - inside[-1][1]
    assert abs((below - foot) / up - form.get("floor_mm", form["wall_mm"])) < 0.005
    wall = form["wall_mm"] * across
    lengths |= {"Rim, outside": 2 * outside[-1][0], "Whole height": outside[-1][1], "Wall": wall, "Floor": below - foot}
    if foot == 0:
        return lengths | {"Base, outside": 2 * base}

    lengths |= {"Floor and foot": below, "Foot, height": foot, "Foot, outside": 2 * base}
    return lengths | ({"Foot, inside": foot_hollow * across} if foot_hollow else {})


def check_piece_rows(form, clay, card, rib, trimmed):
    stages = list(at_each_stage(clay, rib, trimmed))
    inside, outside, *_ = stages[-1]
    diameters = [mark["diameter"] for mark in form["outline"]]
    has_belly = diameters != sorted(diameters) and widest(rib) - 2 * rib[-1][0] > 0.499
    belly = belly_of(form, inside, outside) if has_belly else None
    foot_hollow = foot_hollow_of(form, outside)
    check_rows(card.rows, [piece_lengths(form, belly, foot_hollow, *stage) for stage in stages])
