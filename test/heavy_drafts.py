#!/usr/bin/env python3
"""Times drafts whose statements each move much of a full world, and checks their answers.

A command may take only so many times as long as a question does with no draft open, which holds on
a slow machine too.
"""
import random
import statistics

from harness import Client, Server, day_of

MAX_SLOWDOWN = 15
PERIODS = 499  # in each story
LAST = PERIODS - 1
YEAR = 365
rng = random.Random(1)


# Each world has an undated chronicle, with half of the other stories before it and half after.

DECLARED = [f"period p{at}" for at in range(PERIODS)]
IN_ORDER = [f"p{at + 1}.start after p{at}.end" for at in range(LAST)]


def saga(number, is_later):
    """Each story carries on from its neighbor."""
    neighbor = f"s{number - 2}" if number >= 2 else "chronicle"
    if is_later:
        return IN_ORDER + [f"p0.start after {neighbor}/p{LAST}.end"]
    return IN_ORDER + [f"p{LAST}.end before {neighbor}/p0.start"]


def fan(_number, is_later):
    """Each period is a set time away from one end of the chronicle."""
    form = "p{}.start {} days after chronicle/p{}.end"
    if not is_later:
        form = "p{}.end {} days before chronicle/p{}.start"
    return [form.format(at, rng.randint(1, 5000), LAST * is_later) for at in range(PERIODS)]


# Each draft has sentences about every period of the chronicle, and leaves at least so many days
# from its start to its end.


def dates(period, at):
    return [f"{period}.start on {2200 + 9 * at}-01-01", f"{period}.end on {2205 + 9 * at}-01-01"]


def lengths(period, _at):
    return [f"{period} lasts 3 to 5 years"]


def scenes(period, at):
    return [f"event e{at}", f"e{at} 2 years before {period}.end"] if at % 2 else lengths(period, at)


DRAFTS = [
    (dates, day_of(f"{2205 + 9 * LAST}-01-01") - day_of("2200-01-01")),
    (lengths, PERIODS * 3 * YEAR + LAST),
    (scenes, (PERIODS + 1) // 2 * 3 * YEAR + LAST),
]

ORDERS = {
    "forward": range(PERIODS),
    "backward": range(LAST, -1, -1),
    "shuffled": rng.sample(range(PERIODS), PERIODS),
}


def slowdown(client, sentences, least_days):
    """How many times longer than usual the slowest command on this draft takes."""
    first, last = "chronicle/p0.start", f"chronicle/p{LAST}.end"
    question = f"ORDER {first} {last}"
    usual = statistics.median(client.seconds(question, ["OK"]) for _ in range(3))
    client.ok("OPEN draft")
    commands = [
        ("STATE " + "; ".join(sentences), ["OK"]),
        (question, ["OK", "certain", "before", str(least_days)]),
        (f"STATE {last} at most {least_days - 1} days after {first}", ["CONFLICT"]),
    ]

    # A second try keeps a pause of the machine from counting.
    took = max(min(client.seconds(*command) for _ in range(2)) for command in commands)
    client.ok("DISCARD anyway")
    return took / usual


def check(world):
    with Server():
        client = Client("ann")
        client.publish("chronicle", DECLARED + IN_ORDER)
        for number in range(48):
            client.publish(f"s{number}", DECLARED + world(number, number % 2 == 1))

        for draft, least_days in DRAFTS:
            for order, positions in ORDERS.items():
                sentences = [it for at in positions for it in draft(f"chronicle/p{at}", at)]
                times = slowdown(client, sentences, least_days)
                label = f"{world.__name__}, {draft.__name__}, {order}"
                print(f"{times:6.1f} times as long  {label}", flush=True)
                if times > MAX_SLOWDOWN:
                    yield label


too_slow = [label for world in [saga, fan] for label in check(world)]
assert not too_slow, too_slow
