#!/usr/bin/env python3
"""Times CONSTRAINS for long drafts, among long stories whose characters all live through a siege."""
import random

from timing import constrains_within

BATTLES = 200


def check_the_longest():
    """Each of the draft's 999 sentences may take about as long as one question."""
    stories = [("war", ["event siege"] + [f"event b{j}" for j in range(999)])]
    for k in range(24):
        stories.append((f"cast{k}", [f"character c{i}" for i in range(1_000)]))
        stories.append((f"roll{k}", [f"war/siege during cast{k}/c{i}" for i in range(1_000)]))
    draft = "; ".join(f"war/b{j} at most 2 years after war/siege" for j in range(999))
    rows = constrains_within(1_000, "the longest", stories, ["OPEN d", f"STATE {draft}"])
    assert rows == ["war ann gap war/siege war/b0"], rows


def check_a_drawn_world(seed):
    """Each sentence of the draft may take as long as three questions, however long the stories."""
    rng = random.Random(seed)
    war, cast, roll, ties = (rng.choice("amz") + it for it in ["war", "cast", "roll", "ties"])
    size, sieges = rng.randint(700, 1_000), [f"siege{at}" for at in range([1, 2, 5][seed % 3])]
    battles = [(f"{war}/b{j}", f"{war}/{rng.choice(sieges)}") for j in range(BATTLES)]
    stories = [(war, [f"event {it}" for it in sieges] + [f"event b{j}" for j in range(BATTLES)])]
    for k in range(10):
        scenes = [f"{war}/{rng.choice(sieges)} during {cast}{k}/c{i}" for i in range(size)]
        stories += [(f"{cast}{k}", [f"character c{i}" for i in range(size)]), (f"{roll}{k}", scenes)]

    side, opening, expected = rng.choice(["before", "after"]), "OPEN d", [war]
    if seed % 2:
        stories.append((ties, [f"{it} at most 9 years {side} {siege}" for it, siege in battles]))
        opening, expected = rng.choice([("OPEN d", [war, ties]), (f"REVISE {ties}", [war])])

    draft = [f"{it} at most {rng.randint(1, 8)} years {side} {siege}" for it, siege in battles]
    requests = [opening, "STATE " + "; ".join(draft)]
    rows = constrains_within(3 * BATTLES, f"world {seed}, {opening}", stories, requests)
    assert [row.split()[0] for row in rows] == sorted(expected), rows


for number in range(6):
    check_a_drawn_world(number)
check_the_longest()
