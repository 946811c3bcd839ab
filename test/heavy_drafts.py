#!/usr/bin/env python3
"""Times drafts whose statements each move much of a full world.

A command may take only so many times as long as a question does with no draft open, which holds on
a slow machine too.
"""
import random
import statistics
import time

from harness import Client, start_server

MAX_SLOWDOWN = 25
PERIODS = 499  # in each story
rng = random.Random(1)


def publish(client, name, sentences):
    client.ok(f"OPEN {name}")
    client.ok("STATE " + "; ".join(sentences))
    client.ok("SUBMIT")


def fill_with_sequels(client):
    """An undated chronicle, and stories whose periods start at set times after it."""
    periods = [f"period p{at}" for at in range(PERIODS)]
    chain = [f"p{at}.start after p{at - 1}.end" for at in range(1, PERIODS)]
    publish(client, "chronicle", periods + chain)
    for story in range(48):
        starts = [
            f"p{at}.start {rng.randint(1, 5000)} days after chronicle/p{PERIODS - 1}.end"
            for at in range(PERIODS)
        ]
        publish(client, f"s{story}", periods + starts)


def seconds(client, request, expected):
    began = time.monotonic()
    head, _ = client.ask(request)
    assert head[: len(expected)] == expected, (request[:60], head[:5])
    return time.monotonic() - began


def main():
    server = start_server()
    try:
        client = Client("ann")
        fill_with_sequels(client)
        question = "WHEN chronicle/p0.start"
        usual = statistics.median(seconds(client, question, ["OK"]) for _ in range(5))

        client.ok("OPEN draft")
        dates = [f"chronicle/p{at}.start in {2200 + 30 * at}" for at in range(PERIODS)]
        took = seconds(client, "STATE " + "; ".join(dates), ["OK"])
        assert took < MAX_SLOWDOWN * usual, f"{took:.2f} s, against a usual {usual:.3f} s"
    finally:
        server.kill()


main()
