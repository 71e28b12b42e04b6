"""A plain search for an assignment that works. It shares nothing with the page's."""
import itertools

from .colors import mood_of, ratio


def options(project, role, may_borrow=True):
    if project.locked_color(role) is not None:
        return [project.locked_color(role)]
    return project.palette + [project.brand] + (project.fixed if may_borrow else [])


def can_meet(project, pairs, chosen=None):
    """Whether these of its pairs can all be met, with any colors that are chosen for some roles."""
    targets = {pair: project.targets[pair] for pair in pairs}
    return can_finish(targets, [options(project, role) for role in project.roles], chosen or {})


def can_have_page(project, mood, most_borrowers):
    """Whether a page of this mood meets every target, if no more than so many roles borrow."""
    for borrowers in itertools.combinations(project.roles, most_borrowers):
        choices = [options(project, role, role in borrowers) for role in project.roles]
        pages = [page for page in choices[0] if mood_of(page) == mood]
        if any(can_finish(project.targets, choices, {0: page}) for page in pages):
            return True
    return False


def can_finish(targets, choices, chosen):
    """Tries each color for each surface in turn, while every role still has one that fits."""
    for front in {front for front, _ in targets}:
        needs = [(chosen[b], targets[front, b]) for b in chosen if (front, b) in targets]
        colors = [chosen[front]] if front in chosen else choices[front]
        if not any(all(ratio(c, back) >= t / 10 for back, t in needs) for c in colors):
            return False

    surface = min({back for _, back in targets} - set(chosen), default=None)
    if surface is None:
        return True
    return any(can_finish(targets, choices, chosen | {surface: c}) for c in choices[surface])
