#!/usr/bin/env python3
"""Uses the CSS tab's text as a style sheet, and reads the colors that Chromium paints with it.

A browser works HSL out in floats, so only a browser can say which color it gives. This also checks
that the tab draws every value alike.

    stet build && SITE=site/tmp/site test/css_tab.py
"""
import json
import os
import random
import re
import sys

sys.dont_write_bytecode = True
from support.chromium import open_site
from support.page import click, expect, load_project, texts
from support.projects import Project

ROLES = 12
NUMBER = r"(?:0|[1-9]\d*)(?:\.[1-9])?"
VALUES = {"Hex": "#[0-9a-f]{6}", "HSL": rf"hsl\({NUMBER} {NUMBER}% {NUMBER}%\)"}

# These are all the colors whose HSL may put a channel exactly halfway between two codes.
HALFWAY = [0x010101 * level for level in (26, 77, 128, 179, 230)] + [
    red << 16 | green << 8 | blue
    for levels in [(0, 64, 128), (0, 128, 255), (128, 191, 255)]
    for red in levels for green in levels for blue in levels
    if {levels[0], levels[2]} <= {red, green, blue}
]

# Whole numbers would be at or near halfway for these, and Chromium takes them the other way.
MISREAD = [0xFF4D4D, 0xBE6C09, 0xFF0900, 0xFF1A00, 0xE61A1A, 0xE6801A]
EXTREMES = [0x000000, 0xFFFFFF, 0x010000, 0xFFFFFE, 0xFF0001, 0x808081, 0xFFF9F6, 0x767676]


def project_in(codes, window_mood):
    """A project whose roles have these colors, from the fixed ones and a pasted palette."""
    return Project(
        brand=codes[0],
        palette=codes[:8],
        fixed=codes[8:],
        kinds=["background"] + ["text"] * (ROLES - 1),
        targets={(1, 0): 10},
        swaps=list(enumerate(codes)),
        name_prefix="R ",
        window_mood=window_mood,
    )


def check(tab, codes, format_name, window_mood):
    load_project(tab, project_in(codes, window_mood))
    click(tab, "#details [role=tab]", "CSS")
    click(tab, ".details button", format_name)
    tab.run("probe.until('.details .color-comment')")

    [css] = texts(tab, ".details pre")
    values = re.findall(rf"  --r-\d+: ({VALUES[format_name]});\n", css)
    expect(len(values) == ROLES, f"a value is written wrongly in {css}")
    inks = set(tab.run("probe.inks('.details .code-line span:not(.color-comment)')"))
    expect(len(inks) == 1, f"the variables are drawn in {inks}")

    tab.run(f"probe.addStyle({json.dumps(css)})")
    tab.run(f"probe.addSquares({json.dumps([f'var(--r-{role})' for role in range(ROLES)])})")
    png = tab.call("Page.captureScreenshot", optimizeForSpeed=True)["data"]
    painted = tab.run(f"probe.readSquares('{png}', {ROLES})")
    for value, wanted, found in zip(values, codes, painted, strict=True):
        expect(found == wanted, f"{value} is painted as #{found:06x}, and not #{wanted:06x}")


def main():
    codes = HALFWAY + MISREAD + EXTREMES
    codes += random.Random(0).sample(range(1 << 24), 30 * ROLES - len(codes))
    groups = [codes[at:at + ROLES] for at in range(0, len(codes), ROLES)]
    with open_site(os.environ["SITE"]) as tab:
        tab.load()
        for window_mood in ["light", "dark"]:
            check(tab, groups[-1], "Hex", window_mood)
        for at, group in enumerate(groups):
            check(tab, group, "HSL", "dark" if at % 2 else "light")
    print(f"{len(codes)} colors are painted exactly")


main()
