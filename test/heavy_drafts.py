#!/usr/bin/env python3
"""Times drafts whose statements each move much of a full world, and checks their answers.

A command may take only so many times as long as a question does with no draft open, which holds on
a slow machine too.
"""
import random

from harness import Client, Server, day_of
from timing import check_slowdown, least_seconds, median_seconds

MAX_SLOWDOWN = 15
PERIODS = 499  # in each story
LAST = PERIODS - 1
YEAR = 365
rng = random.Random(1)


# Each world has an undated chronicle, with half of the other stories before it and half after.

DECLARED = [f"period p{at}" for at in range(PERIODS)]
IN_ORDER = [f"p{at + 1}.start after p{at}.end" for at in range(LAST)]


def saga(number, is_later):
    """Each story carries on from its neighbor."""
    neighbor = f"s{number - 2}" if number >= 2 else "chronicle"
    if is_later:
        return IN_ORDER + [f"p0.start after {neighbor}/p{LAST}.end"]
    return IN_ORDER + [f"p{LAST}.end before {neighbor}/p0.start"]


def fan(_number, is_later):
    """Each period is a set time away from one end of the chronicle."""
    form = "p{}.start {} days after chronicle/p{}.end"
    if not is_later:
        form = "p{}.end {} days before chronicle/p{}.start"
    return [form.format(at, rng.randint(1, 5000), LAST * is_later) for at in range(PERIODS)]


# Each draft has sentences about every period of the chronicle, and leaves at least so many days
# from its start to its end.


def dates(period, at):
    return [f"{period}.start on {2200 + 9 * at}-01-01", f"{period}.end on {2205 + 9 * at}-01-01"]


def lengths(period, _at):
    return [f"{period} lasts 3 to 5 years"]


def scenes(period, at):
    return [f"event e{at}", f"e{at} 2 years before {period}.end"] if at % 2 else lengths(period, at)


DRAFTS = [
    (dates, day_of(f"{2205 + 9 * LAST}-01-01") - day_of("2200-01-01")),
    (lengths, PERIODS * 3 * YEAR + LAST),
    (scenes, (PERIODS + 1) // 2 * 3 * YEAR + LAST),
]

ORDERS = {
    "forward": range(PERIODS),
    "backward": range(LAST, -1, -1),
    "shuffled": rng.sample(range(PERIODS), PERIODS),
}


def check_draft(client, label, sentences, least_days):
    first, last = "chronicle/p0.start", f"chronicle/p{LAST}.end"
    question = f"ORDER {first} {last}"
    usual = median_seconds(client.ask, question, ["OK"], tries=3)
    client.ok("OPEN draft")
    commands = [
        ("STATE " + "; ".join(sentences), ["OK"]),
        (question, ["OK", "certain", "before", str(least_days)]),
        (f"STATE {last} at most {least_days - 1} days after {first}", ["CONFLICT"]),
    ]

    slowest = max(least_seconds(client.ask, *command, tries=2) for command in commands)
    check_slowdown(label, slowest, usual, MAX_SLOWDOWN)
    client.ok("DISCARD anyway")


def check(world):
    with Server():
        client = Client("ann")
        client.publish("chronicle", DECLARED + IN_ORDER)
        for number in range(48):
            client.publish(f"s{number}", DECLARED + world(number, number % 2 == 1))

        for draft, least_days in DRAFTS:
            for order, positions in ORDERS.items():
                sentences = [it for at in positions for it in draft(f"chronicle/p{at}", at)]
                label = f"{world.__name__}, {draft.__name__}, {order}"
                check_draft(client, label, sentences, least_days)


check(saga)
check(fan)
