"""Makes the parts of a studio's file."""
import json
import pathlib

EXAMPLE = pathlib.Path(__file__).resolve().parents[2] / "examples" / "studio.json"


def example():
    return json.loads(EXAMPLE.read_text(encoding="utf-8"))


def drawn_clay(draw):
    across, up = ({"trimming_percent": draw.randint(2, 8), "fired_percent": draw.randint(8, 22)} for _ in range(2))
    return {"name": "Clay", "shrinkage": across, "height_shrinkage": up}
