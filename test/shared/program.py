"""Runs the built program."""
import collections
import json
import os
import pathlib
import subprocess

Run = collections.namedtuple("Run", "code printed error page")


def run(studio):
    """Runs it on a studio that it may refuse. The page is None if it does."""
    pathlib.Path("studio.json").write_text(json.dumps(studio))
    page = pathlib.Path("page.html")
    page.unlink(missing_ok=True)
    command = [os.environ["PROGRAM"], "studio.json", "--out", page]
    done = subprocess.run(command, capture_output=True, encoding="utf-8", timeout=120)
    assert done.returncode in (0, 1) and page.exists() == (done.returncode == 0), done
    return Run(done.returncode, done.stdout, done.stderr, page.read_text(encoding="utf-8") if page.exists() else None)


def make(studio):
    """Runs it on a studio that it mustn't refuse. Returns the page, and what's printed in the terminal."""
    done = run(studio)
    assert done.code == 0, done.error
    return done.page, done.printed
