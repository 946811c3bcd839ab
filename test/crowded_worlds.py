#!/usr/bin/env python3
"""Times CONSTRAINS in worlds where thousands of characters are tied to a few events.

Each draft puts the old before the young, which was true already. All but the last have one line.
"""
import random

from timing import constrains_within

MAX_SLOWDOWN = 150
HISTORY = [
    *["event war", "event peace", "event envoy", "event treaty"],
    *["peace 5 to 9 years after war", "envoy after war", "treaty before peace"],
]


def generations(k, size, birth_of):
    """`birth_of` says what a character of one side is born before or after."""
    for side in ["old", "young"]:
        births = [f"c{i}.birth at most {20 + i % 50} years {birth_of(side, i)}" for i in range(size)]
        yield f"{side}{k}", [f"character c{i}; {it}" for i, it in enumerate(births)]
    gap = "young{k}/c{i}.birth at least 20 years after old{k}/c{i}.birth"
    yield f"kin{k}", [gap.format(k=k, i=i) for i in range(size)]


def check_a_full_world(label, world="world", is_dated=True, others=()):
    stories = [(world, HISTORY + ["war between 2200 and 2300"] * is_dated), *others]
    births = {"old": f"before {world}/war", "young": f"after {world}/peace"}
    for k in range(19):
        stories += generations(k, 500, lambda side, _: births[side])

    requests = ["OPEN d", f"STATE {world}/envoy before {world}/treaty"]
    rows = constrains_within(MAX_SLOWDOWN, label, stories, requests)
    loss = f"dates {world}/envoy" if is_dated else f"gap {world}/war {world}/envoy"
    assert rows == [f"{world} ann {loss}"], rows


def drawn_history(rng, eras):
    """Each war leads up to the envoy, and the treaty to each peace, by way of some other events."""
    steps = rng.choice([1, 2, 40])
    sentences = [f"event {it}{at}" for it in ["envoy", "treaty"] for at in range(steps)]
    for at in range(1, steps):
        sentences += [f"envoy{at} before envoy{at - 1}", f"treaty{at} after treaty{at - 1}"]
    for era in range(eras):
        sentences += [f"event war{era}", f"war{era} before envoy{steps - 1}"]
        sentences += [f"event peace{era}", f"peace{era} after treaty{steps - 1}"]
        sentences += [f"peace{era} 5 to 9 years after war{other}" for other in range(eras)]
    return sentences + rng.choice([[], ["war0 between 2200 and 2300"]])


def check_a_drawn_world(seed):
    rng = random.Random(seed)
    world, eras = rng.choice(["annals", "lore", "world", "zodiac"]), rng.choice([1, 3, 20])
    size, children = rng.choice([30, 150, 500]), rng.choice([0, 0, 1, 2, 10])

    def birth_of(side, i):
        order, hub = ("before", "war") if side == "old" else ("after", "peace")
        if children and i > 0:
            return f"{order} c{(i - 1) // children}.birth"
        return f"{order} {world}/{hub}{rng.randrange(eras)}"

    stories = [(world, drawn_history(rng, eras)), ("note", ["event x"])]
    for k in range(3_000 // size):
        stories += generations(k, size, birth_of)

    opening = rng.choice(["OPEN d", "REVISE note"])
    requests = [opening, f"STATE {world}/envoy0 before {world}/treaty0"]
    rows = constrains_within(MAX_SLOWDOWN, f"world {seed}, {opening}", stories, requests)
    assert [row.split()[0] for row in rows] == [world], rows


def check_a_long_draft():
    """Each sentence reaches more wars than there's room to keep as landmarks."""
    history, stories = ["event envoy", "event treaty"], []
    for k in range(60):
        history += [f"event war{k}; event peace{k}; peace{k} 5 to 9 years after war{k}"]
        history += [f"envoy after war{k}; treaty before peace{k}"]
        births = {"old": f"before world/war{k}", "young": f"after world/peace{k}"}
        stories += generations(k, 100, lambda side, _: births[side])

    history += [f"event a{j}; a{j} after envoy; event b{j}; b{j} before treaty" for j in range(100)]
    requests = ["OPEN d", "STATE " + "; ".join(f"world/a{j} before world/b{j}" for j in range(100))]
    rows = constrains_within(500, "a long draft", [("world", history), *stories], requests)
    assert [row.split()[0] for row in rows] == ["world"], rows


for number in range(12):
    check_a_drawn_world(number)
check_a_full_world("a full world")
check_a_full_world("another name", world="founding")
check_a_full_world("no date", is_dated=False)
check_a_full_world("an aside", others=[("aside", ["world/war before world/peace"])])
check_a_long_draft()
