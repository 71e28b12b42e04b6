"""Writes a project as the browser keeps it, with its palette pasted and chosen."""
import json

from .colors import channels


def saved(project):
    roles = [saved_role(project, role) for role in project.roles]
    pairs = [{"front": f, "back": b, "target": t} for (f, b), t in project.targets.items()]
    brief = {"brand": saved_color(project.brand), "roles": roles, "pairs": pairs}
    if project.fixed:
        brief["fixed"] = [saved_color(code) for code in project.fixed]
    wishes = [{"role": role, "color": saved_color(code)} for role, code in project.swaps]
    owner = {"palette": "Your palette", "mood": project.mood}
    return json.dumps({
        "stet_version": 2,
        "brief": brief,
        "mood": project.mood,
        "own_colors": [saved_color(code) for code in project.palette],
        "chosen": "Your palette",
        "swaps": [[owner, {"picks": wishes, "wishes": wishes}]] if wishes else [],
    })


def saved_role(project, role):
    """In a project without fixed colors, it's saved as it was before there were any."""
    fields = {"name": f"{project.name_prefix}{role}", "kind": project.kinds[role]}
    is_brand = role in project.brand_locks
    if not project.fixed:
        return fields | {"is_brand": is_brand}
    lock = "brand" if is_brand else "unlocked"
    if role in project.fixed_locks:
        lock = {"fixed": saved_color(project.fixed_locks[role])}
    return fields | {"stet_version": 2, "lock": lock}


def saved_color(code):
    return dict(zip(["red", "green", "blue"], channels(code)))
