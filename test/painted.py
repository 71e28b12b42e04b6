#!/usr/bin/env python3
"""Opens the built site on generated projects, and reads the colors that Chromium really paints.

A page test can only read inline styles, so it misses whatever a style sheet does to them. The
ratios here come from WCAG's formula and the screenshots' pixels, and share nothing with the page.

    stet build && SITE=site/tmp/site test/painted.py [FIRST_SEED COUNT]
"""
import collections
import json
import os
import pathlib
import random
import sys

sys.dont_write_bytecode = True
from support.chromium import open_site

PROBE = (pathlib.Path(__file__).parent / "support/probe.js").read_text()
LAYERS = {"background": 0, "card": 1, "button": 2, "heading": 3, "text": 3, "link": 3, "icon": 3}
SCALE = 3  # At this many pixels to one, the thinnest letter covers some of them fully.


def expect(is_true, mistake):
    if not is_true:
        raise AssertionError(mistake)


def channels(code):
    return (code >> 16, code >> 8 & 255, code & 255)


def ratio(first, second):
    def brightness(code):
        values = [value / 255 for value in channels(code)]
        red, green, blue = [c / 12.92 if c <= 0.04045 else ((c + 0.055) / 1.055) ** 2.4 for c in values]
        return 0.2126 * red + 0.7152 * green + 0.0722 * blue + 0.05

    darker, lighter = sorted([brightness(first), brightness(second)])
    return lighter / darker


class Project:
    """Any roles, on any surfaces, with a pasted palette."""

    def __init__(self, seed):
        rng = random.Random(seed)
        self.brand = rng.randrange(1 << 24)
        light, dark = rng.randrange(1 << 24) | 0xC0C0C0, rng.randrange(1 << 24) & 0x3F3F3F
        self.palette = [light, dark] + [rng.randrange(1 << 24) for _ in range(rng.randrange(4))]
        self.kinds = ["background"] + rng.choices(list(LAYERS), k=rng.choice([0, 3, 5, 7, 9, 11, 11]))
        roles = range(len(self.kinds))
        self.locked = [role for role in roles if rng.random() < 0.08]
        # Words and icons need at least 1.5, so that their pixels differ from their surface's.
        self.targets = {
            (front, back): rng.choice([10, 11, 15] if self.layer(front) < 3 else [15, 20, 30, 45, 70])
            for front in roles
            for back in roles
            if self.layer(front) > self.layer(back) and rng.random() < 0.5
        }
        self.mood = rng.choice(["light", "dark"])
        self.window_width = rng.choice([360, 800, 1400])
        self.window_mood = rng.choice(["light", "dark"])

    def layer(self, role):
        return LAYERS[self.kinds[role]]

    def saved(self):
        def color(code):
            return dict(zip(["red", "green", "blue"], channels(code)))

        roles = [
            {"name": f"R{role}", "kind": kind, "is_brand": role in self.locked}
            for role, kind in enumerate(self.kinds)
        ]
        pairs = [{"front": f, "back": b, "target": target} for (f, b), target in self.targets.items()]
        return json.dumps({
            "brief": {"brand": color(self.brand), "roles": roles, "pairs": pairs},
            "mood": self.mood,
            "own_colors": [color(code) for code in self.palette],
            "chosen": "Your palette",
        })

    def strays(self):
        """A card or a button that sits on nothing is drawn on the page."""
        placed = {front for front, _ in self.targets}
        roles = range(len(self.kinds))
        return {(role, 0) for role in roles if self.layer(role) in (1, 2) and role not in placed}


def set_window(tab, project, height):
    size = {"width": project.window_width, "height": height}
    tab.call("Emulation.setDeviceMetricsOverride", **size, deviceScaleFactor=SCALE, mobile=False)


def open_project(tab, project):
    set_window(tab, project, 600)
    scheme = {"name": "prefers-color-scheme", "value": project.window_mood}
    tab.call("Emulation.setEmulatedMedia", features=[scheme])
    tab.run(f"localStorage.setItem('project', {json.dumps(project.saved())})")
    tab.load()
    tab.run(PROBE + "probe.until('#preview .badge')")
    expect(texts(tab, "#preview > header h2") == ["Your palette"], "the project wasn't loaded")
    click(tab, "nav button", "Preview")


def texts(tab, selector):
    return tab.run(f"probe.texts({json.dumps(selector)})")


def click(tab, selector, text):
    tab.run(f"probe.click({json.dumps(selector)}, {json.dumps(text)})")


# `color` is a surface's fill, or the ink of some words or an icon. `ground` is what's behind it.
Part = collections.namedtuple("Part", "role surface color ground")


def is_blend(code, first, second):
    """A pixel at a letter's edge mixes two colors, and the mix may be rounded by a step."""
    triples = zip(channels(code), channels(first), channels(second))
    return all(min(a, b) - 1 <= value <= max(a, b) + 1 for value, a, b in triples)


def painted(tab, project, root, surfaces):
    box = tab.run(f"probe.box({json.dumps(root)})")
    set_window(tab, project, box["y"] + box["height"] + 100)
    tab.run(f"probe.until({json.dumps(root)})")
    clip = {**tab.run(f"probe.box({json.dumps(root)})"), "scale": 1}
    png = tab.call("Page.captureScreenshot", clip=clip, optimizeForSpeed=True)["data"]
    measured = tab.run(f"probe.measure(...{json.dumps([root, surfaces, png, SCALE])})")

    found = []
    for one in measured:
        under = found[one["parent"]] if one["parent"] >= 0 else Part(None, None, None, None)
        codes = [code for code, _ in collections.Counter(dict(one["pixels"])).most_common()]
        where = f"part {len(found)} of {root}"
        if one["isSurface"]:
            expect(len(codes) == 1, f"{where} isn't filled with one color")
            color = codes[0]
        else:
            expect(len(codes) > 1, f"{where} can't be seen")
            expect(codes[0] == under.color, f"{where} isn't on its surface's color")
            color = codes[1]
            expect(all(is_blend(code, *codes[:2]) for code in codes), f"{where} overlaps something")
        found.append(Part(one["role"], under.role, color, under.color))
    return found


def check_parts(project, colors, parts):
    """Returns the roles that could have been drawn on some surface, and weren't."""
    backgrounds = {(role, None) for role, kind in enumerate(project.kinds) if kind == "background"}
    places = set(project.targets) | project.strays() | backgrounds
    for part in parts:
        expect((part.role, part.surface) in places, f"R{part.role} isn't marked on R{part.surface}")
        wanted = project.brand if part.role in project.locked else colors[part.role]
        expect(part.color == wanted, f"R{part.role} is painted #{part.color:06x}, and not #{wanted:06x}")
        if target := project.targets.get((part.role, part.surface)):
            expect(ratio(part.color, part.ground) >= target / 10, f"{part} is too faint")
    return places - {(part.role, part.surface) for part in parts}


def check_sample(tab, project, colors):
    parts = painted(tab, project, ".sample", ".background, .as-card, .as-button")
    missing = check_parts(project, colors, parts)
    expect(not missing, f"the sample lacks {missing}")


def check_thumbnail(tab, project, colors, shelf):
    click(tab, "nav button", "Palettes")
    click(tab, "#shelves [role=tab]", shelf)
    tile = ".tile[aria-pressed=true]"

    # Without the other tiles, this one is at the top.
    tab.run(f"probe.all('.tiles > li:not(:has({tile}))').forEach(other => other.style.display = 'none')")
    missing = check_parts(project, colors, painted(tab, project, tile, ".thumbnail, .inset, .pill"))
    expect((0, None) not in missing, "the thumbnail lacks the page")


def check(tab, project):
    """Returns the shelf that the palette is on."""
    open_project(tab, project)
    [badge] = texts(tab, "#preview > header .badge")
    shelf = {"Meets every target": "Readable", "Near miss": "Near misses", "Rejected": "Rejected"}[badge]
    if shelf != "Rejected":
        colors = [int(text[1:], 16) for text in texts(tab, ".hex")]
        check_sample(tab, project, colors)
        check_thumbnail(tab, project, colors, shelf)
    return shelf


def main(first_seed=0, count=40):
    shelves = collections.Counter()
    with open_site(os.environ["SITE"]) as tab:
        tab.load()
        for seed in range(first_seed, first_seed + count):
            try:
                shelves[check(tab, Project(seed))] += 1
            except Exception:
                print(f"It failed with seed {seed}: {Project(seed).saved()}", file=sys.stderr)
                raise
    print(dict(shelves))
    expect(count < 40 or len(shelves) == 3, "the projects should have all three verdicts")


main(*map(int, sys.argv[1:]))
