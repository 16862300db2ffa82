#!/usr/bin/env python3
"""Runs the largest pots, a finely traced outline, a long set and a long search through the built program."""
import math
import re

from shared.program import make

bowl = [{"height": 0, "diameter": 60}, {"height": 20, "diameter": 120}, {"height": 80, "diameter": 150}]
traced = [{"height": i, "diameter": round(9000 + 8000 * math.sin(i / 6500), 3)} for i in range(20_000)]
common = {"clays": ["Clay"], "wall_mm": 4, "glaze_mm": 1, "foot_mm": 5}
studio = {
    "clays": [{"name": "Clay", "shrinkage": {"trimming_percent": 25, "fired_percent": 50}}],
    "forms": [
        {"name": "Vat", "kind": "bowl", "outline": bowl, "capacities_ml": [1_000_000, 600_000], **common},
        {"name": "Onggi", "kind": "jar", "outline": bowl, "capacities_ml": [1_000_000], **common},
        {"name": "Traced", "kind": "jar", "outline": traced, "capacities_ml": [2000], **common},
        {"name": "Many", "kind": "bowl", "outline": bowl, "capacities_ml": [*range(100, 400)], **common},
    ],
}

page, cards = make(studio)

# At this size, a micron of radius is more than a milliliter.
pairs = re.findall(r"^No\. .*, (\d+) ml, .*\n.*\n.* holds ([\d.]+) ml", cards, re.M)
assert len(pairs) == 304
assert all(abs(float(holds) / int(wanted) - 1) < 0.0001 for wanted, holds in pairs)
assert cards.count("A nesting set") == 1 and cards.count("don't nest") == 1
assert "No. 304: Many, 100 ml" in cards
assert page.endswith("</html>\n")

# The coarsest scale changes the weights and nothing else, even with the most waste.
_, stepped = make(studio | {"scale_step_g": 1000, "waste_percent": 500})
weight = re.compile(r"Weigh out (\d+) g")
assert weight.sub("", stepped) == weight.sub("", cards)
assert all(int(grams) > 0 and int(grams) % 1000 == 0 for grams in weight.findall(stepped))

# The most bowls that can be asked for, at the largest step. Most of the 1,000 steps are tried.
nest = {"inside": 12, "outside": 12, "step_ml": 1000, "above_rim_mm": 500}
vats = {"name": "Vat", "kind": "bowl", "outline": bowl, "capacities_ml": [300_000], "nest": nest, **common}
_, cards = make(studio | {"forms": [vats], "nesting_gap_mm": 10})
found = [int(each) for each in re.search(r"^Found to nest: (.*) ml\.$", cards, re.M)[1].split(", ")]
assert re.findall(r"^No\. \d+: Vat, (\d+) ml", cards, re.M) == [*map(str, [*found[:12], 300_000, *found[12:]])]
assert len(found) == 24 and found[0] - found[-1] > 700_000 and "A nesting set" in cards, found
