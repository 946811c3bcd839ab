#!/usr/bin/env python3
"""Times revisions of a short story that all the rest of a full world rests on.

Each command may take only so many times as long as it does for a draft of that size, which holds on
a slow machine too.
"""
import random

from harness import Client, Server
from timing import check_slowdown, least_seconds

MAX_SLOWDOWN = 6
STORIES = 50
SCENES = 333  # in each of them
rng = random.Random(1)

HUB = [f"event e{at}" for at in range(10)] + [f"e{at + 1} 1 to 2 years after e{at}" for at in range(9)]

# Each of these takes the place of the one before it, as the hub's last statement. The number is how
# many stories it constrains.
REVISIONS = [
    ("e9 at most 14 years after e0", STORIES),
    ("e9 at least 17 years after e0", STORIES),
    ("e9 after e0", 0),
]


def tangle(number, at):
    """The scene is tied to the hub, and to one in this story or the previous one."""
    other = f"s{number - 1:02}/e{at}" if number > 0 and at % 2 else f"e{max(at - 1, 0)}"
    return [
        f"e{at} 20 to {rng.randint(50, 90)} years after hub/e{at % 10}",
        f"e{at} at most {rng.randint(1, 30)} years after {other}",
    ]


def annals(number, at):
    """Each scene is later than the last, and they all lead up to the hub."""
    return [f"e{at} in {2000 + number * SCENES + at}", f"e{at} before hub/e{at % 2 * 9}"]


def time_commands(client, sentence, submitted):
    """Returns the time of each command on the open draft, and how many stories it constrains."""
    requests = [(f"STATE {sentence}", "OK"), ("WHEN e0", "OK"), ("CONSTRAINS", "ROWS")]
    took = {it.split()[0]: least_seconds(client.ask, it, [word], tries=5) for it, word in requests}
    constrained = len(client.ok("CONSTRAINS"))
    assert client.ok("SUBMIT") == [submitted]
    return took, constrained


def check(world):
    with Server():
        client = Client("ann")
        client.publish("hub", HUB + ["e9 at most 15 years after e0"])
        for number in range(STORIES):
            scenes = [it for at in range(SCENES) for it in [f"event e{at}", *world(number, at)]]
            client.publish(f"s{number:02}", scenes)

        client.ok("OPEN draft")
        client.ok("STATE " + "; ".join(HUB))
        usual, _ = time_commands(client, "hub/e9 at most 14 years after hub/e0", "accepted")
        client.ok("WITHDRAW draft")

        for at, (sentence, expected) in enumerate(REVISIONS):
            client.ok("REVISE hub")
            client.ok(f"RETRACT {len(HUB) + 1 + at}")
            took, constrained = time_commands(client, sentence, "revised")
            assert constrained == expected, (sentence, constrained)
            for command, seconds in took.items():
                label = f"{world.__name__}, {sentence}, {command}"
                check_slowdown(label, seconds, usual[command], MAX_SLOWDOWN)


check(tangle)
check(annals)
