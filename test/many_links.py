#!/usr/bin/env python3
"""Times CONSTRAINS for short drafts, in worlds where every event is shared between stories.

It may take as long as three plain questions for each story, which holds on a slow machine too.
"""
from harness import Client, Server
from timing import check_slowdown, least_seconds, median_seconds

# The number of stories, the number of scenes in each, and the gap from one scene to the next.
WORLDS = [(200, 33, "10 days"), (300, 20, "1 to 3 weeks"), (150, 60, "10 to 12 days")]


def retelling(number, scenes, gap):
    """Each scene is loosely tied to one in the previous story."""
    sentences = [f"event e{at}" for at in range(scenes)]
    sentences += [f"e{at + 1} {gap} after e{at}" for at in range(scenes - 1)]
    if number > 0:
        sentences += [f"e{at} at most 1 year after s{number - 1:03}/e{at}" for at in range(scenes)]
    return sentences


def drafts(stories):
    """Each draft's sentences, and the stories that it constrains."""
    last, middle = stories - 1, stories // 2
    across = f"s{last:03}/e0 at most 3 years after s000/e0"
    yield [across], []
    yield [f"s{middle + 9:03}/e3 at least 2 years after s{middle:03}/e3"], []
    yield [f"s{at + 5:03}/e0 at most 2 years after s{at:03}/e0" for at in range(0, last - 5, 10)], []
    yield [across, f"s{last:03}/e0 at most 300 days after s{last - 1:03}/e0"], [f"s{last:03}"]


def check(stories, scenes, gap):
    with Server():
        client = Client("ann")
        for number in range(stories):
            client.publish(f"s{number:03}", retelling(number, scenes, gap))

        for number, (sentences, constrained) in enumerate(drafts(stories)):
            client.ok(f"OPEN draft-{number}")
            client.ok("STATE " + "; ".join(sentences))
            assert [row[0] for row in client.ok("CONSTRAINS")] == constrained, sentences
            usual = median_seconds(client.ask, "WHEN s000/e0", ["OK"], tries=5)
            seconds = least_seconds(client.ask, "CONSTRAINS", ["ROWS"], tries=2)
            check_slowdown(f"{stories} stories, draft {number}", seconds, usual, 3 * stories)


for world in WORLDS:
    check(*world)
