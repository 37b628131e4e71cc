"""Says what a page should say, from the scales that it shows."""
import itertools
from collections import Counter

LETTERS = "ABCDE"
FRUIT = ["strawberry", "lemon", "banana", "apple", "pear", "pineapple", "watermelon"]


def times(pan, copies):
    return Counter({thing: count * copies for thing, count in pan.items()})


def plural(fruit):
    return "strawberries" if fruit == "strawberry" else fruit + "s"


def contents(pan):
    parts = [f"{pan[one]} {one if pan[one] == 1 else plural(one)}" for one in FRUIT if pan[one]]
    *most, last = parts + ([f"a weight of {pan['unit']}"] if pan["unit"] else [])
    return f"{', '.join(most)} and {last}" if most else last


def balance(left, right):
    is_one_piece = set(left) == {"unit"} or sum(left.values()) == 1
    return f"{contents(left)} {'balances' if is_one_piece else 'balance'} {contents(right)}"


def question(asked, measure):
    start = "What weight balances" if measure == "unit" else f"How many {plural(measure)} balance"
    return f"{start} {contents(asked)}?"


def opening(spare):
    """`spare` lists the distraction's letter, if there is one."""
    if not spare:
        return "Every scale is needed."
    return f"Scale {spare[0]} is a distraction. It balances, but it isn't needed."


def steps_between(before, after):
    """Yields each step that turns one row into the next, as its caption and its cards' marks."""
    [index] = [index for index in range(len(before)) if before[index] != after[index]]
    old, new = before[index], after[index]
    name = "the question's pan" if index == len(before) - 1 else "scale " + LETTERS[index]
    marks = {index: "changed"}
    lost = old[0] - new[0]
    if lost and all(new[side] + lost == old[side] for side in (0, 1)):
        action = f"Remove {contents(lost)} from both pans of {name}."
        yield f"{action} Both pans lose the same, so they still balance.", marks

    for groups in range(2, 13):
        if old[1] and all(times(new[side], groups) == old[side] for side in (0, 1)):
            action = f"Share each pan of {name} into {groups} equal groups, and keep one."
            yield f"{action} One group on the left balances one group on the right.", marks

    for source, side, copies in itertools.product(range(len(before) - 1), (0, 1), range(1, 13)):
        if source == index or old[1 - side] != new[1 - side]:
            continue
        place = f"the {('left', 'right')[side]} pan of {name}" if old[1] else name
        for given, gained in (before[source], before[source][::-1]):
            out, back = times(given, copies), times(gained, copies)
            if not out - old[side] and old[side] - out + back == new[side]:
                action = f"On {place}, swap {contents(out)} for {contents(back)}."
                reason = f"Scale {LETTERS[source]} shows that {balance(given, gained)}."
                yield f"{action} {reason}", {**marks, source: "source"}


def conclusions(row, solved):
    """Yields each true way to give the answer, and to say where the last row shows it."""
    *scales, (held, _) = row
    answer = f"Answer: {balance(*solved)}."
    swapped = f"The question's pan now holds {contents(held)}"
    if held == solved[1]:
        yield f"{answer} {swapped}, and its weight hasn't changed."
    for letter, scale in zip(LETTERS, scales):
        if solved in (scale, scale[::-1]):
            yield f"{answer} Scale {letter} now shows this."
        elif (held, solved[1]) in (scale, scale[::-1]):
            yield f"{answer} {swapped}, and scale {letter} shows what balances that."


def hidden_weights(weights, measure, open_fruit):
    start = "Hidden weights" if measure == "unit" else f"Hidden weights, in {plural(measure)}"
    listed = ", ".join(f"{fruit} {weight}" for fruit, weight in weights.items())
    others = f" Other weights would also fit for: {', '.join(open_fruit)}. The answer stays the same."
    return f"{start}: {listed}.{others if open_fruit else ''}"


def extra_lines(extra):
    """Returns the lines that pose an extra question, which is a level scale or None, and its answer."""
    if not extra:
        return [], "This riddle has no extra question."
    [measure] = extra[1]
    return [f"Extra: {question(extra[0], measure)}"], f"Extra answer: {balance(*extra)}."
