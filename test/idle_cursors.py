#!/usr/bin/env python3
"""Leaves cursors idle over the longest lists, whose events have the longest names."""
from harness import Client, Server


def longest(name):
    return name.ljust(48, "x")


def publish_periods(client, numbers):
    """Each story has 1,000 periods. Returns their events."""
    periods = [longest(f"p{at}") for at in range(1_000)]
    stories = [longest(f"s{number}") for number in numbers]
    for story in stories:
        client.publish(story, [f"period {it}" for it in periods])
    return [f"{story}/{it}.{end}" for story in stories for it in periods for end in ("start", "end")]


def open_cursor(client, request):
    """Returns the cursor, and the first field of each row so far."""
    head, rows = client.page(request)
    assert head[:3] == ["ROWS", "100", "MORE"], (request, head)
    return head[3], [row[0] for row in rows]


def finish(client, cursor, seen):
    return seen + [row[0] for row in client.ok(f"FETCH {cursor}")]


def is_closed(client, cursor):
    return client.page(f"FETCH {cursor}")[0][:2] == ["ERR", "missing"]


def check_half_a_world(ann, events):
    """Two lists of 50,000 rows fit, and a third closes the one that was used longest ago."""
    first, seen_first = open_cursor(ann, "DATES *")
    second, _ = open_cursor(ann, "DATES *")
    seen_first += open_cursor(ann, f"FETCH {first}")[1]
    third, seen_third = open_cursor(ann, "DATES *")
    assert (first, second, third) == ("1", "2", "3")
    assert is_closed(ann, second)

    assert len(ann.ok("STORIES")) == 25
    assert finish(ann, first, seen_first) == finish(ann, third, seen_third) == sorted(events)


def check_a_full_world(ann, events):
    """A list of 100,001 rows is kept alone, and other connections keep theirs."""
    others = [(it, *open_cursor(it, "DATES *")) for it in (Client("ann"), Client("bo"))]
    ann.ok("OPEN draft")
    ann.ok("STATE event x")
    short = [open_cursor(ann, f"SHOW {longest('s0')}")[0] for _ in range(3)]
    cursor, seen = open_cursor(ann, "DATES *")
    assert all(is_closed(ann, it) for it in short)

    assert len(ann.ok("STORIES")) == 50
    assert finish(ann, cursor, seen) == sorted(events + ["draft/x"])
    for other in others:
        assert finish(*other) == sorted(events)


def main():
    with Server():
        ann = Client("ann")
        events = publish_periods(ann, range(25))
        check_half_a_world(ann, events)
        events += publish_periods(ann, range(25, 50))
        check_a_full_world(ann, events)


main()
