#!/usr/bin/env python3
"""Times a drag of the brand color on "Shop with a footer", for the figures in README.md.

    stet build && SITE=site/tmp/site slow/drag_time.py
"""
import os
import pathlib
import statistics
import sys

TESTS = pathlib.Path(__file__).parent.parent / "test"
sys.dont_write_bytecode = True
sys.path.append(str(TESTS))
from support.chromium import open_site
from support.page import click, load

FIXED = [[], ["fff", "000", "0f766e", "f5f0e6"], ["777", "e11d48", "0f766e", "f59e0b"]]

HELPERS = """
window.painted = () => new Promise(done => requestAnimationFrame(() => setTimeout(done)));
window.type = (label, text) => {
  const field = document.querySelector(`[aria-label="${label}"]`);
  field.value = text;
  field.dispatchEvent(new Event("input", { bubbles: true }));
  return painted();
};
"""

# It goes once around the hues, and up and down in lightness.
DRAG = """(async () => {
  const pen = document.createElement("canvas").getContext("2d"), times = [];
  for (let step = 0; step < 120; step++) {
    pen.fillStyle = `hsl(${3 * step} 75% ${25 + (7 * step) % 55}%)`;
    await painted();
    const start = performance.now();
    await type("Pick the brand color", pen.fillStyle);
    times.push(performance.now() - start);
  }
  return times;
})()"""

with open_site(os.environ["SITE"]) as tab:
    size = {"width": 1400, "height": 900}
    tab.call("Emulation.setDeviceMetricsOverride", **size, deviceScaleFactor=1, mobile=False)
    for fixed in FIXED:
        load(tab, until=".tile")
        tab.run(HELPERS)
        click(tab, "button", "Start from")
        click(tab, "[role=menuitem]", "Shop with a footer")
        for code in fixed:
            tab.run(f"type('New fixed color', '{code}')")
            click(tab, "form button", "Add")
        assert tab.run("probe.all('.fixed li').length") == len(fixed)
        times = tab.run(DRAG)
        print(f"{fixed}: {statistics.median(times):.0f} ms a step, and {max(times):.0f} at most")
        tab.run("localStorage.clear()")
