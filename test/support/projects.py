"""What a designer has decided, as plain data, and a generator of such projects."""
import dataclasses
import random

LAYERS = {"background": 0, "card": 1, "button": 2, "heading": 3, "text": 3, "link": 3, "icon": 3}
FILL_TARGETS = [10, 11, 15]
INK_TARGETS = [15, 20, 30, 45, 70]  # Above 1, so that the pixels differ from their surface's.
FIRST_WITH_FIXED = 48  # Projects from this seed on have fixed colors.


@dataclasses.dataclass
class Project:
    """A role is a position in `kinds`, and its name is that number after `name_prefix`."""

    brand: int
    palette: list
    kinds: list
    targets: dict  # In tenths, by the role in front and the role behind it.
    brand_locks: list = dataclasses.field(default_factory=list)
    fixed: list = dataclasses.field(default_factory=list)
    fixed_locks: dict = dataclasses.field(default_factory=dict)  # Each role's fixed color.
    swaps: list = dataclasses.field(default_factory=list)  # Roles and colors, the latest first.
    mood: str = "light"
    name_prefix: str = "R"
    window_width: int = 1400
    window_mood: str = "light"

    @property
    def roles(self):
        return range(len(self.kinds))

    def locked_color(self, role):
        return self.brand if role in self.brand_locks else self.fixed_locks.get(role)


def generated(seed):
    """Any roles, on any surfaces, with a pasted palette, and swaps that may or may not work."""
    rng = random.Random(seed)
    brand = rng.randrange(1 << 24)
    palette = any_palette(rng, is_muted=seed % 3 == 0)
    kinds = ["background"] + rng.choices(list(LAYERS), k=rng.choice([0, 3, 5, 7, 9, 11, 11]))
    project = Project(
        brand,
        palette,
        kinds,
        brand_locks=[role for role in range(len(kinds)) if rng.random() < 0.08],
        targets=any_targets(rng, [LAYERS[kind] for kind in kinds]),
        mood=rng.choice(["light", "dark"]),
        window_width=rng.choice([360, 800, 1400]),
        window_mood=rng.choice(["light", "dark"]),
    )
    swapped = rng.sample(project.roles, rng.choice([0, 1, len(kinds)]))
    project.swaps = [(role, rng.choice(palette + [brand])) for role in swapped]
    if seed >= FIRST_WITH_FIXED:
        return with_fixed_colors(rng, project, has_swap=seed % 4 == 2)
    return project


def any_palette(rng, is_muted):
    """A muted one has no very light or very dark color, so it's often a near miss or rejected."""
    light, dark = rng.randrange(1 << 24) | 0xC0C0C0, rng.randrange(1 << 24) & 0x3F3F3F
    palette = [light, dark] + [rng.randrange(1 << 24) for _ in range(rng.randrange(4))]
    if is_muted:
        palette = [(code >> 1 & 0x7F7F7F) + 0x404040 for code in palette]
    rng.shuffle(palette)
    return palette


def any_targets(rng, layers):
    return {
        (front, back): rng.choice(FILL_TARGETS if layers[front] < 3 else INK_TARGETS)
        for front in range(len(layers))
        for back in range(len(layers))
        if layers[front] > layers[back] and rng.random() < 0.5
    }


def with_fixed_colors(rng, project, has_swap):
    """Any swaps are replaced, by one to a fixed color or by none."""
    others = [rng.randrange(1 << 24), rng.choice(project.palette + [project.brand])]
    fixed = rng.sample([0xFFFFFF, 0x000000] + others, rng.choice([2, 3, 4, 4]))
    unlocked = [role for role in project.roles if role not in project.brand_locks]
    chosen = [role for role in unlocked if rng.random() < 0.08]
    return dataclasses.replace(
        project,
        fixed=fixed,
        fixed_locks={role: rng.choice(fixed) for role in chosen},
        swaps=[(rng.choice(project.roles), rng.choice(fixed))] if has_swap else [],
    )
