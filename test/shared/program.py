"""Runs the built program."""
import json
import os
import pathlib
import subprocess


def print_page(studio):
    """Returns the page, and what's printed in the terminal."""
    pathlib.Path("studio.json").write_text(json.dumps(studio))
    printed = subprocess.check_output([os.environ["PROGRAM"], "studio.json", "-o", "page.html"], encoding="utf-8")
    return pathlib.Path("page.html").read_text(encoding="utf-8"), printed
