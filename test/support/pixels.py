"""Reads the color of each part of the sample or a thumbnail from a screenshot."""
import collections
import json

from .colors import channels
from .page import expect

SCALE = 3  # At this many pixels to one, the thinnest letter covers some of them fully.

# `color` is a surface's fill, or the ink of some words or an icon. `ground` is what's behind it.
Part = collections.namedtuple("Part", "role surface color ground")


def set_window(tab, project, height):
    size = {"width": project.window_width, "height": height}
    tab.call("Emulation.setDeviceMetricsOverride", **size, deviceScaleFactor=SCALE, mobile=False)


def is_blend(code, first, second):
    """A pixel at a letter's edge mixes two colors, and the mix may be rounded by a step."""
    triples = zip(channels(code), channels(first), channels(second))
    return all(min(a, b) - 1 <= value <= max(a, b) + 1 for value, a, b in triples)


def painted(tab, project, root, surfaces):
    box = tab.run(f"probe.box({json.dumps(root)})")
    set_window(tab, project, box["y"] + box["height"] + 100)
    tab.run(f"probe.until({json.dumps(root)})")
    clip = {**tab.run(f"probe.box({json.dumps(root)})"), "scale": 1}
    png = tab.call("Page.captureScreenshot", clip=clip, optimizeForSpeed=True)["data"]
    measured = tab.run(f"probe.measure(...{json.dumps([root, surfaces, png, SCALE])})")

    found = []
    for one in measured:
        under = found[one["parent"]] if one["parent"] >= 0 else Part(None, None, None, None)
        codes = [code for code, _ in collections.Counter(dict(one["pixels"])).most_common()]
        where = f"part {len(found)} of {root}"
        if one["isSurface"]:
            expect(len(codes) == 1, f"{where} isn't filled with one color")
            color = codes[0]
        else:
            expect(len(codes) > 1, f"{where} can't be seen")
            expect(codes[0] == under.color, f"{where} isn't on its surface's color")
            color = codes[1]
            expect(all(is_blend(code, *codes[:2]) for code in codes), f"{where} is overlapped")
        found.append(Part(one["role"], under.role, color, under.color))
    return found
