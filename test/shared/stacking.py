"""Lowers one bowl into another."""
import math

from .geometry import Glazed, distance_to, heights, last_where, resized


def resting_height(foot_radius, inside, glaze):
    """Returns the height, above the bare floor, of the highest glaze that's under a foot."""

    def is_stopped_above(level):
        # Two straight lines are closest at an end of one of them, unless they cross.
        points = [(radius, height) for radius, height in inside if height >= level]
        crossings = [
            u + (x - u) * (level - v) / (y - v) for (u, v), (x, y) in zip(inside, inside[1:]) if v < level < y
        ]
        return (
            any(radius - glaze < foot_radius for radius in [*crossings, *(radius for radius, _ in points)])
            or distance_to(inside, foot_radius, level) < glaze
            or any(radius < foot_radius and level - height < glaze for radius, height in inside)
        )

    return last_where(is_stopped_above, glaze, inside[-1][1] + glaze)


def stand(form, clay, large_rib, small_trimmed, slack=0):
    """Lowers the small bowl into the large one, with its foot narrower and lower by `slack`.

    Returns the smallest gap between their glazes on the way, and the share of its body that's in.
    """
    glaze = form["glaze_mm"]
    inside = resized(large_rib, clay, "wet", "fired")
    large = Glazed(inside, glaze, -1)
    small = Glazed(resized(small_trimmed, clay, "trimming", "fired"), glaze, 1)
    seat = resting_height(small.dots[0][1] - slack, inside, glaze) - slack
    bottom, top = max(form.get("foot_mm", 0) - glaze, 0), small.top + glaze

    # Each height of the small bowl has passed all of the large one that's above it.
    gap = opening = math.inf
    for level in sorted([top, *heights(large.top + glaze - seat, bottom, 1000)], reverse=True):
        if seat + level > large.top + glaze + 1e-9:
            continue
        opening = min(opening, large.radius(seat + level))
        if bottom - 1e-9 <= level <= top:
            gap = min(gap, opening - small.radius(level))
    return gap, (large.top + glaze - seat - bottom) / (top - bottom)
