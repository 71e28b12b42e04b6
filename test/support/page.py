"""Opens the page with probe.js in it, reads it and clicks on it."""
import json
import pathlib

from .saves import saved

PROBE = (pathlib.Path(__file__).parent / "probe.js").read_text()


def expect(is_true, mistake):
    if not is_true:
        raise AssertionError(mistake)


def load(tab, until):
    """Loads the page afresh, and waits for an element that matches a selector."""
    tab.load()
    tab.run(PROBE)
    tab.run(f"probe.until({json.dumps(until)})")


def load_project(tab, project, forced_colors="none"):
    """Saves the project and loads it. The tab has to be at the site already."""
    scheme = {"name": "prefers-color-scheme", "value": project.window_mood}
    forced = {"name": "forced-colors", "value": forced_colors}
    tab.call("Emulation.setEmulatedMedia", features=[scheme, forced])
    tab.run(f"localStorage.setItem('project', {json.dumps(saved(project))})")
    load(tab, until="#preview .badge")
    expect(texts(tab, "#preview > header h2") == ["Your palette"], "the project wasn't loaded")


def texts(tab, selector):
    return tab.run(f"probe.texts({json.dumps(selector)})")


def click(tab, selector, text):
    tab.run(f"probe.click({json.dumps(selector)}, {json.dumps(text)})")
