#!/usr/bin/env python3
"""Opens the built site on generated projects, and reads the colors that Chromium really paints.

A page test can only read inline styles, so it misses whatever a style sheet does to them. This also
checks the verdict, the ratios and the CSS that the page gives. The projects, the plain search and
the reading of pixels are in support/.

    stet build && SITE=site/tmp/site test/painted.py [FIRST_SEED COUNT]
"""
import collections
import dataclasses
import itertools
import os
import re
import sys

sys.dont_write_bytecode = True
from support.chromium import open_site
from support.colors import codes_in, mood_of, ratio, ratio_text
from support.page import click, expect, load, load_project, texts
from support.pixels import painted, set_window
from support.printout import printed_colors
from support.projects import Project, generated
from support.saves import saved
from support.solver import can_have_page, can_meet, options

SHELVES = {"Meets every target": "Readable", "Near miss": "Near misses", "Rejected": "Rejected"}

# The starting page in Honey Jar, and its roles' colors as they were read from the Colors tab.
HONEY_JAR = Project(
    brand=0xC2410C,
    palette=[0xFFFAEB, 0xFBE7B0, 0xE3A82B, 0x8F5B12, 0x38260F],
    kinds=["background", "card", "heading", "text", "link", "icon", "button", "text"],
    targets={(1, 0): 11, (6, 0): 30, (7, 6): 45} | {
        (ink, back): target
        for ink, target in {2: 45, 3: 70, 4: 45, 5: 30}.items()
        for back in (0, 1)
    },
    brand_locks=[6],
)
HONEY_JAR_COLORS = [0xFFFAEB, 0xFBE7B0, 0x38260F, 0x38260F, 0x8F5B12, 0xC2410C, 0xC2410C, 0xFFFAEB]


def strays(project):
    """A card or a button that sits on nothing is drawn on the page."""
    placed = {front for front, _ in project.targets}
    fills = [role for role, kind in enumerate(project.kinds) if kind in ("card", "button")]
    return {(role, 0) for role in fills if role not in placed}


def check_parts(project, colors, parts):
    """Returns each role and surface that could have been drawn, and wasn't."""
    backgrounds = {(role, None) for role, kind in enumerate(project.kinds) if kind == "background"}
    places = set(project.targets) | strays(project) | backgrounds
    for part in parts:
        expect((part.role, part.surface) in places, f"R{part.role} isn't marked on R{part.surface}")
        locked = project.locked_color(part.role)
        wanted = colors[part.role] if locked is None else locked
        expect(part.color == wanted, f"R{part.role} is #{part.color:06x}, and not #{wanted:06x}")
        if target := project.targets.get((part.role, part.surface)):
            expect(ratio(part.color, part.ground) >= target / 10, f"{part} is too faint")
    return places - {(part.role, part.surface) for part in parts}


def check_sample(tab, project, colors):
    parts = painted(tab, project, ".sample", ".background, .as-card, .as-button")
    missing = check_parts(project, colors, parts)
    expect(not missing, f"the sample lacks {missing}")


def hover_over_everything(tab):
    """Until the page is loaded again, every element is styled as if it were under the pointer."""
    tab.call("DOM.enable")
    tab.call("CSS.enable")
    root = tab.call("DOM.getDocument")["root"]["nodeId"]
    shown = ":is(.sample, .tile[aria-pressed=true])"
    selector = f":has({shown}), {shown}, {shown} *"
    for node in tab.call("DOM.querySelectorAll", nodeId=root, selector=selector)["nodeIds"]:
        tab.call("CSS.forcePseudoState", nodeId=node, forcedPseudoClasses=["hover"])


def check_under_pointer(tab, project, colors):
    """Moves a real pointer over each part in turn, which a handler would also notice."""
    expect(tab.run("matchMedia('(hover: hover)').matches"), "the browser has no mouse")
    tab.run("probe.addStyle('[role=tooltip] { display: none !important }')")
    for at, spot in enumerate(tab.run("probe.spots('.sample')")):
        tab.call("Input.dispatchMouseEvent", type="mouseMoved", **spot)
        check_sample(tab, project, colors)
        part = f"probe.all('.sample [data-role]')[{at}]"
        expect(tab.run(f"{part}.matches(':hover')"), f"the pointer missed part {at}")
    tab.call("Input.dispatchMouseEvent", type="mouseMoved", x=0, y=0)


def check_printout(tab, colors):
    """On paper, each part of the sample is painted in its role's color, and nothing else is."""

    def runs(codes):
        return ["?" if code is None else f"#{code:06x}" for code, _ in itertools.groupby(codes)]

    # The pots and the swatches have the same colors, and could pass for a part that's missing.
    style = "body, .top > svg { visibility: hidden } .background { visibility: visible }"
    # Whatever the layout, positioned elements are painted in the document's order.
    style += " [data-role] { position: relative }"
    tab.run(f"probe.addStyle('@media print {{ {style} }}')")
    roles = tab.run("probe.all('.sample [data-role]').map(part => Number(part.dataset.role))")
    wanted, printed = runs(colors[role] for role in roles), runs(printed_colors(tab))
    expect(printed == wanted, f"the sample is printed in {printed}, and not {wanted}")


def check_thumbnail(tab, project, colors):
    click(tab, "nav button", "Palettes")
    tile = ".tile[aria-pressed=true]"

    # Without the other tiles, this one is at the top.
    others = f".tiles > li:not(:has({tile}))"
    tab.run(f"probe.all('{others}').forEach(other => other.style.display = 'none')")
    missing = check_parts(project, colors, painted(tab, project, tile, ".thumbnail, .inset, .pill"))
    expect((0, None) not in missing, "the thumbnail lacks the page")


def with_nudge(tab, project):
    """Returns the project with the change that the page offers made to its palette."""
    before, after = codes_in(texts(tab, ".rescue strong")[0])
    expect(before in project.palette, "the rescue changes a color that isn't the palette's")
    expect(before not in project.fixed + [project.brand], "the rescue changes a color of hers")
    palette = [after if color == before else color for color in project.palette]
    return dataclasses.replace(project, palette=palette)


def check_assignment(tab, project, colors, shelf):
    if shelf == "Near misses":
        project = with_nudge(tab, project)
    for role, color in enumerate(colors):
        expect(color in options(project, role), f"R{role} may not take #{color:06x}")
    if shelf == "Readable" and project.swaps:
        role, color = project.swaps[0]
        is_allowed = color in options(project, role)
        can_have = is_allowed and can_meet(project, project.targets, {role: color})
        expect((colors[role] == color) == can_have, f"R{role}'s swap is granted or refused wrongly")
    check_borrowing(tab, project, colors)


def check_borrowing(tab, project, colors):
    unlocked = [role for role in range(len(colors)) if project.locked_color(role) is None]
    own = project.palette + [project.brand]
    names = [f"R{role}" for role in unlocked if colors[role] not in own]
    expect(texts(tab, ".borrowers strong") == names, f"the preview doesn't name just {names}")
    counts = [int(text.split()[0]) for text in texts(tab, ".tile[aria-pressed=true] .borrows")]
    expect(counts == ([len(names)] if names else []), "the tile miscounts the roles that borrow")
    if project.swaps:
        return

    mood = mood_of(colors[0])
    could_suit = can_have_page(project, project.mood, len(colors))
    expect((mood == project.mood) == could_suit, "the page could have suited the preference")
    if names:
        expect(not can_have_page(project, mood, len(names) - 1), "fewer could borrow")


def check_figures(tab, project, colors):
    rows = [
        (f"R{front} on R{back}", ratio_text(colors[front], colors[back]), f"{target / 10:g}")
        for (front, back), target in project.targets.items()
    ]
    click(tab, "#details [role=tab]", "Contrast")
    cells = [cell for name, shown, target in rows for cell in (name, shown, f"≥ {target}")]
    expect(texts(tab, "tbody tr:has(.specimen) > *") == cells, "the table is wrong")
    check_given_colors(tab)

    click(tab, "#details [role=tab]", "CSS")
    [css] = texts(tab, ".details pre")
    variables = [(f"r{role}", f"{color:06x}") for role, color in enumerate(colors)]
    expect(re.findall(r"--(\w+): #(\w+);", css) == variables, "the CSS has the wrong colors")
    expect(re.findall(r"/\* (.+?): (\S+), needs (\S+) \*/", css) == rows, "its ratios are wrong")


def check_rejection(tab, project):
    """Returns how many pairs are blamed."""
    [reason] = texts(tab, ".reason")
    blamed = {(int(front), int(back)) for front, back in re.findall(r"R(\d+) on R(\d+)", reason)}
    expect(not can_meet(project, blamed), "the pairs that are blamed can be met")
    for pair in blamed:
        expect(can_meet(project, blamed - {pair}), "a pair is blamed needlessly")
    for front, back in blamed:
        needs = f"R{front} on R{back} needs {project.targets[front, back] / 10:g}"
        expect(needs in reason, "a pair is given the wrong target")
    if len(blamed) == 1:
        tries = list(itertools.product(*[options(project, role) for role in min(blamed)]))
        best, named = max(tries, key=lambda two: ratio(*two)), tuple(codes_in(reason))
        expect(f"The most it can have is {ratio_text(*best)}," in reason, "that isn't the most")
        expect(named in tries and ratio_text(*named) == ratio_text(*best), "not with those colors")
    return len(blamed)


def check_given_colors(tab):
    """Whatever the page gives a color, such as a swatch, has that color."""
    given = tab.run("probe.givenColors()")
    expect(given, "nothing is given a color")
    for where, wanted, used in given:
        expect(used == wanted, f"{where} is {used}, and not {wanted}")


def check_tile_names(tab):
    """The chosen palette's name is in the same ink as the others'."""
    inks = tab.run("probe.all('.tile strong').map(name => getComputedStyle(name).color)")
    expect(len(set(inks)) == 1, f"the palettes' names are in {set(inks)}")


def check_honey_jar(tab):
    set_window(tab, HONEY_JAR, 600)
    load(tab, until=".tile")
    click(tab, ".tile", "Honey Jar")
    check_sample(tab, HONEY_JAR, HONEY_JAR_COLORS)
    check_under_pointer(tab, HONEY_JAR, HONEY_JAR_COLORS)
    check_printout(tab, HONEY_JAR_COLORS)


def check(tab, project, forced_colors, is_hovered=False):
    """Returns what became of the palette."""
    set_window(tab, project, 600)
    load_project(tab, project, forced_colors)
    click(tab, "nav button", "Preview")
    [badge] = texts(tab, "#preview > header .badge")
    shelf = SHELVES[badge]
    expect((shelf == "Readable") == can_meet(project, project.targets), f"{badge} is wrong")
    check_given_colors(tab)
    click(tab, "#shelves [role=tab]", shelf)
    if shelf == "Rejected":
        outcome = "One pair blamed" if check_rejection(tab, project) == 1 else "Several blamed"
    else:
        outcome = shelf
        colors = codes_in(" ".join(texts(tab, ".hex")))
        check_assignment(tab, project, colors, shelf)
        if shelf == "Readable" and texts(tab, ".borrowers strong"):
            outcome = "Readable by borrowing"
        if is_hovered:
            hover_over_everything(tab)
        check_sample(tab, project, colors)
        check_printout(tab, colors)
        check_figures(tab, project, colors)
        check_thumbnail(tab, project, colors)

    expect("Your palette" in texts(tab, ".tile strong"), "it isn't listed under its verdict's tab")
    check_tile_names(tab)
    return outcome


def main(first_seed=0, count=64):
    outcomes = collections.Counter()
    with open_site(os.environ["SITE"]) as tab:
        check_honey_jar(tab)
        for seed in range(first_seed, first_seed + count):
            try:
                outcomes[check(tab, generated(seed), forced_colors="none")] += 1
                if seed % 2 == 0:
                    check(tab, generated(seed), forced_colors="active")
                elif seed % 4 == 1:
                    check(tab, generated(seed), forced_colors="none", is_hovered=True)
            except Exception:
                print(f"It failed with seed {seed}: {saved(generated(seed))}", file=sys.stderr)
                raise
    print(dict(outcomes))
    expect(count < 64 or sum(n >= 3 for n in outcomes.values()) == 5, "an outcome is too rare")


main(*map(int, sys.argv[1:]))
