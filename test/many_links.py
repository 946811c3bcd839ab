#!/usr/bin/env python3
"""Times CONSTRAINS for a short draft, in a world where every event is shared between stories.

It may take as long as three plain questions for each story, which holds on a slow machine too.
"""
import statistics

from harness import Client, start_server

STORIES = 200
SCENES = 33


def retelling(number):
    """Its scenes are ten days apart, and each is loosely tied to one in the previous story."""
    sentences = [f"event e{at}" for at in range(SCENES)]
    sentences += [f"e{at + 1} 10 days after e{at}" for at in range(SCENES - 1)]
    if number > 0:
        sentences += [f"e{at} at most 1 year after s{number - 1:03}/e{at}" for at in range(SCENES)]
    return sentences


server = start_server()
try:
    client = Client("ann")
    for number in range(STORIES):
        client.publish(f"s{number:03}", retelling(number))
    client.ok("OPEN draft")
    client.ok(f"STATE s{STORIES - 1:03}/e0 at most 3 years after s000/e0")
    usual = statistics.median(client.seconds("WHEN s000/e0", ["OK"]) for _ in range(5))
    took = client.seconds("CONSTRAINS", ["ROWS", "0"])
    assert took < 3 * STORIES * usual, f"{took:.2f} s, against a usual {usual:.3f} s"
finally:
    server.kill()
