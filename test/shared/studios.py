"""Makes the parts of a studio's file, and checks forms that are drawn at random."""
import json
import pathlib
import random

EXAMPLE = pathlib.Path(__file__).resolve().parents[2] / "examples" / "studio.json"


def example():
    return json.loads(EXAMPLE.read_text(encoding="utf-8"))


def outline_of(marks):
    """Takes each mark's height and diameter."""
    return [{"height": height, "diameter": diameter} for height, diameter in marks]


def drawn_clay(draw):
    across, up = ({"trimming_percent": draw.randint(2, 8), "fired_percent": draw.randint(8, 22)} for _ in range(2))
    return {"name": "Clay", "shrinkage": across, "height_shrinkage": up}


def check_drawn(check, drawers):
    """Checks a form from each drawer, in a drawn clay, and names them on failure. The seed is fixed."""
    draw = random.Random(1)
    for drawn_form in drawers:
        form, clay = drawn_form(draw), drawn_clay(draw)
        try:
            check(form, clay)
        except AssertionError as failure:
            raise AssertionError(f"{form} in {clay}") from failure
