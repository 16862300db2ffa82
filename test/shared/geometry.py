"""Shrinks and measures an edge, which is a list of (radius, height) in millimeters."""
import bisect
import math


def left(clay, stage):
    """Returns the shares of the wet width and height that are left at a stage."""
    figures = clay["shrinkage"], clay.get("height_shrinkage", clay["shrinkage"])
    return [1 if stage == "wet" else 1 - each[stage + "_percent"] / 100 for each in figures]


def resized(edge, clay, start, end):
    across, up = (after / before for after, before in zip(left(clay, end), left(clay, start)))
    return [(radius * across, height * up) for radius, height in edge]


class Glazed:
    """A surface as closely spaced dots, each with a ball of glaze on it. `side` is 1 for outside."""

    def __init__(self, edge, glaze, side):
        self.glaze, self.side, self.dots = glaze, side, []
        for (u, v), (x, y) in zip(edge, edge[1:]):
            steps = 1 + int(math.hypot(x - u, y - v) / 0.05)
            self.dots += [(v + (y - v) * i / steps, u + (x - u) * i / steps) for i in range(steps)]
        self.dots.append(edge[-1][::-1])
        self.top = edge[-1][1]

    def radius(self, height):
        low, high = (bisect.bisect(self.dots, (height + way * self.glaze,)) for way in (-1, 1))
        reaches = [
            self.side * radius + math.sqrt(max(self.glaze**2 - (at - height) ** 2, 0))
            for at, radius in self.dots[low:high]
        ]
        return self.side * max([self.side * self.bare_radius(height), *reaches])

    def bare_radius(self, height):
        above = bisect.bisect(self.dots, (height,))
        if above in (0, len(self.dots)):
            return self.dots[max(above - 1, 0)][1]
        (v, u), (y, x) = self.dots[above - 1 : above + 1]
        return u + (x - u) * (height - v) / (y - v)


def heights(low, high, steps=300):
    return [low + (high - low) * i / steps for i in range(steps + 1)]


def widest(edge):
    return 2 * max(radius for radius, _ in edge)


def distance_to(edge, radius, height):
    distances = []
    for (u, v), (x, y) in zip(edge, edge[1:]):
        along = ((radius - u) * (x - u) + (height - v) * (y - v)) / ((x - u) ** 2 + (y - v) ** 2 or 1)
        along = min(max(along, 0), 1)
        distances.append(math.hypot(u + along * (x - u) - radius, v + along * (y - v) - height))
    return min(distances)


def last_where(is_true, low, high):
    """Finds by bisection where something stops being true. Returns `low` if it never is."""
    while abs(high - low) > 1e-6:
        middle = (low + high) / 2
        low, high = (middle, high) if is_true(middle) else (low, middle)
    return low
