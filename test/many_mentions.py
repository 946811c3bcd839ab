#!/usr/bin/env python3
"""Lists what mentions a story that all the rest of a full world rests on.

Each of those stories has a revision too, so their writer has all the drafts that she may.
"""
import math

from harness import Client, Server
from timing import check_slowdown, least_seconds

MAX_SLOWDOWN = 4  # against DATES *, which holds on a slow machine too
HUB, EVENT = "hub".ljust(48, "x"), "e".ljust(48, "x")


def scenes(at):
    return f"e{at - 1} after {HUB}/{EVENT}" if at % 2 else f"event e{at}"


def longest_rows(at):
    """Every statement is listed, and is padded with zeros to 300 bytes."""
    return f"{HUB}/{EVENT} after {at:0196}"


def fill(ann, sentence_at):
    """Returns the rows that Ann should get."""
    ann.publish(HUB, [f"event {EVENT}"])
    rows = []
    for number in range(50):
        story = f"s{number:02}".ljust(48, "x")
        sentences = [sentence_at(at) for at in range(1_000 if number else 999)]
        ann.publish(story, sentences)
        ann.ok(f"REVISE {story}")
        rows += [
            ["ann", stage, f"{story}#{at + 1}", *sentence.split()]
            for stage in ["accepted", "draft"]
            for at, sentence in enumerate(sentences)
            if HUB in sentence
        ]
    ann.ok("LEAVE")
    return rows


def check(world, max_slowdown):
    with Server():
        ann, request = Client("ann"), f"MENTIONS {HUB}"
        rows = fill(ann, world)
        assert ann.ok(request) == rows
        assert Client("bo").ok(request) == [row for row in rows if row[1] == "accepted"]

        # The whole list is made for its first page.
        seconds = least_seconds(ann.page, request, ["ROWS"], tries=9)
        usual = least_seconds(ann.page, "DATES *", ["ROWS"], tries=9)
        check_slowdown(f"{len(rows)} rows", seconds, usual, max_slowdown)


check(scenes, MAX_SLOWDOWN)
check(longest_rows, math.inf)  # That world has one event, so DATES * has just one row to make.
