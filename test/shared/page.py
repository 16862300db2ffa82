"""Reads the templates and cards back from the saved page, and checks that each is whole."""
import collections
import re


def read_points(svg, tag):
    return [tuple(map(float, pair.split(","))) for pair in re.search(f'<{tag} points="(.*?)"', svg)[1].split()]


def read_templates(page):
    """Returns each template's working edge, as (radius, height) in printed millimeters."""
    parts = collections.defaultdict(list)
    for name, svg in re.findall(r"<figcaption>([^:<]*).*?(<svg.*?</svg>)", page, re.S):
        parts[name].append(svg)

    templates = {}
    for name, svgs in parts.items():
        edge, cutout = read_points(svgs[0], "polyline"), read_points(svgs[0], "polygon")
        assert cutout[: len(edge)] == edge, f"{name} isn't cut along its working edge"
        assert all(read_points(svg, "polyline") == edge for svg in svgs), f"{name}'s parts differ"
        check_windows(name, [read_window(name, svg) for svg in svgs], cutout)
        templates[name] = [(x, edge[0][1] - y) for x, y in edge]
    return templates


def read_window(name, svg):
    width, height, box = re.search(r'width="(\d+)mm" height="(\d+)mm" viewBox="(.*?)"', svg).groups()
    assert box.split()[2:] == [width, height], f"{name} isn't full size"
    assert int(width) <= 186 and int(height) <= 250, f"{name} doesn't fit the paper"
    x, y = map(int, box.split()[:2])
    return (x, x + int(width)), (y, y + int(height))


def check_windows(name, windows, cutout):
    """Checks that a template's parts make a full grid, which overlaps and has the whole cutout."""
    columns, rows = (sorted(set(spans)) for spans in zip(*windows))
    assert windows == [(column, row) for row in rows for column in columns], f"{name} lacks a part"
    for spans, places in zip((columns, rows), zip(*cutout)):
        assert spans[0][0] < min(places) and max(places) < spans[-1][1], f"{name} runs off the paper"
        assert all(before[1] - after[0] == 10 for before, after in zip(spans, spans[1:]))


Card = collections.namedtuple("Card", "grams holds rows")


def read_card(text, row_pattern):
    """`int` refuses any length that isn't whole."""
    holds = re.search(r"it holds ([\d.]+) ml", text)
    rows = {label: [int(cell) for cell in cells] for label, *cells in re.findall(row_pattern, text)}
    return Card(int(re.search(r"Weigh out (\d+) g", text)[1]), holds and float(holds[1]), rows)


def read_cards(page, printed):
    """Returns each card, which has to be the same on the page and in the terminal."""
    row = r"<tr><td>(.*?)</td><td>(.*?)</td><td>(.*?)</td><td>(.*?)</td>"
    cards = {title: read_card(card, row) for title, card in re.findall(r"<h3>(.*?):(.*?)</table>", page, re.S)}
    blocks = re.findall(r"^((?:Lid for )?No\. \d+):(.*?\n)$", printed + "\n", re.S | re.M)
    assert cards == {title: read_card(card, r"  (.*?) +(\d+) +(\d+) +(\d+)\n") for title, card in blocks}
    return cards
