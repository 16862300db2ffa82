"""Lowers one bowl into another."""
import math

from .geometry import Glazed, heights, resized


def seat_of(foot_radius, large):
    """Lowers a foot into a bowl, and returns the height at which it stops."""
    levels = heights(large.top + large.glaze, large.glaze, 1000)
    for passed, stopped in zip(levels, levels[1:]):
        if large.radius(stopped) < foot_radius:
            while passed - stopped > 1e-5:
                middle = (passed + stopped) / 2
                passed, stopped = (passed, middle) if large.radius(middle) < foot_radius else (middle, stopped)
            return passed
    return large.glaze


def stand(form, clay, large_rib, small_trimmed, slack=0):
    """Lowers the small bowl into the large one, with its foot narrower and lower by `slack`.

    Returns the smallest gap between their glazes on the way, and the share of its body that's in.
    """
    glaze = form["glaze_mm"]
    large = Glazed(resized(large_rib, clay, "wet", "fired"), glaze, -1)
    small = Glazed(resized(small_trimmed, clay, "trimming", "fired"), glaze, 1)
    seat = seat_of(small.dots[0][1] - slack, large) - slack
    bottom, top = max(form.get("foot_mm", 0) - glaze, 0), small.top + glaze

    # Each height of the small bowl has passed all of the large one that's above it.
    gap = opening = math.inf
    for level in sorted([top, *heights(large.top + glaze - seat, bottom, 1000)], reverse=True):
        if seat + level > large.top + glaze + 1e-9:
            continue
        opening = min(opening, large.radius(seat + level))
        if bottom - 1e-9 <= level <= top:
            gap = min(gap, opening - small.radius(level))
    return gap, (large.top + glaze - seat - bottom) / (top - bottom)
