#!/usr/bin/env python3
"""Times CONSTRAINS for a draft of one line, where thousands of characters are tied to a few events.

The draft puts every old character before every young one, which was true already.
"""
from harness import constrains_within

MAX_SLOWDOWN = 150
HISTORY = [
    *["event war", "event peace", "event envoy", "event treaty"],
    *["peace 5 to 9 years after war", "envoy after war", "treaty before peace"],
]


def generations(k, size, birth_of):
    """`birth_of` says what a character of one side is born before or after."""
    for side in ["old", "young"]:
        births = [f"c{i}.birth at most {20 + i % 50} years {birth_of(side, i)}" for i in range(size)]
        yield f"{side}{k}", [f"character c{i}; {it}" for i, it in enumerate(births)]
    gap = "young{k}/c{i}.birth at least 20 years after old{k}/c{i}.birth"
    yield f"kin{k}", [gap.format(k=k, i=i) for i in range(size)]


def check_a_full_world(label, world="world", is_dated=True, others=()):
    stories = [(world, HISTORY + ["war between 2200 and 2300"] * is_dated), *others]
    births = {"old": f"before {world}/war", "young": f"after {world}/peace"}
    for k in range(19):
        stories += generations(k, 500, lambda side, _: births[side])

    requests = ["OPEN d", f"STATE {world}/envoy before {world}/treaty"]
    rows = constrains_within(MAX_SLOWDOWN, label, stories, requests)
    loss = f"dates {world}/envoy" if is_dated else f"gap {world}/war {world}/envoy"
    assert rows == [f"{world} ann {loss}"], rows


check_a_full_world("a full world")
check_a_full_world("another name", world="founding")
check_a_full_world("no date", is_dated=False)
check_a_full_world("an aside", others=[("aside", ["world/war before world/peace"])])
