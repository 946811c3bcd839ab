#!/usr/bin/env python3
"""Fills the built server to its quota of accepted statements, and times each command there.

PROGRAM is the server and PORT a free port. The argument is the number of statements in a story.
Every statement is true of a secret history, so none may be refused, and every answer has to allow
for that history.
"""
import random
import sys
import threading

from harness import Client, Server, day_of
from timing import seconds_for, timed

WORLD_SIZE = 50_000
rng = random.Random(1)
history = {}  # each event's secret day
events = []
lifetimes = []


def relation(a, b, spare):
    """A true sentence about two events, which is out by at most `spare` days."""
    a, b = sorted([a, b], key=history.get)
    days = history[b] - history[a]
    if days > 0 and rng.random() < 0.3:
        return f"{a} before {b}"
    least, most = max(days - rng.randint(0, spare), 0), days + rng.randint(0, spare)
    return f"{b} {least} to {most} days after {a}"


def write_story(name, size):
    """A character, and scenes that are tied to each other, and now and then to an older story."""
    born = rng.randint(2200 * 365, 2400 * 365)
    own = [f"{name}/hero.birth", f"{name}/hero.death"]
    history.update(zip(own, [born, born + 70 * 365]))
    lifetimes.append(f"{name}/hero")
    sentences = ["character hero", "hero lives 60 to 80 years"]
    while len(sentences) < size:
        scene = f"{name}/e{len(own)}"
        history[scene] = born + rng.randint(0, 70 * 365)
        sentences += [f"event e{len(own)}", relation(scene, rng.choice(own), 700)]
        luck = rng.random()
        if luck < 0.03:
            year = history[scene] // 365
            sentences.append(f"{scene} between {year - 10} and {year + 10}")
        elif luck < 0.5 and events:
            sentences.append(relation(scene, rng.choice(events), 2000))
        else:
            sentences.append(f"{scene} during hero")
        own.append(scene)
    sentences = sentences[:size]
    events.extend(own[: 2 + sum(it.startswith("event ") for it in sentences)])
    return "; ".join(sentences)


def fill(client, story_size):
    for number in range(WORLD_SIZE // story_size):
        client.ok(f"OPEN s{number}")
        client.ok("STATE " + write_story(f"s{number}", story_size))
        client.ok("SUBMIT")


def check_answers(client):
    rows = timed("DATES *", lambda: client.ok("DATES *"))
    assert sorted(row[0] for row in rows) == sorted(events)
    for event, earliest, latest in rows:
        assert earliest == "open" or day_of(earliest) <= history[event], event
        assert latest == "open" or history[event] <= day_of(latest), event

    first, last = events[2], events[-1]
    least, most = timed("ORDER", lambda: client.ok(f"ORDER {first} {last}"))[2:]
    assert least == "open" or int(least) <= history[last] - history[first]
    assert most == "open" or history[last] - history[first] <= int(most)

    listed = dict(timed("ALIVE", lambda: client.ok(f"ALIVE {last}")))
    for name in lifetimes:
        is_alive = history[f"{name}.birth"] <= history[last] <= history[f"{name}.death"]
        assert name in listed if is_alive else listed.get(name) != "certainly", name


def time_constrains(client, label):
    """Another writer has to be served while it runs."""
    rows = []
    asking = threading.Thread(
        target=lambda: rows.append(timed(label, lambda: client.ok("CONSTRAINS")))
    )
    asking.start()
    longest, other = 0, Client("ann")
    while asking.is_alive():
        longest = max(longest, seconds_for(other.ask, "DRAFTS", ["ROWS"]))
        asking.join(0.1)
    print(f"{'':12}{len(rows[0])} stories, and another writer waited up to {longest:.3f} s")
    assert longest < 10


def revise_and_withdraw(ann, bo, story_size):
    """The first story is the one that most rests on, and the last is one that nothing does."""
    ann.ok("REVISE s0")
    timed("RETRACT, in a revision", lambda: ann.ok("RETRACT 2"))
    timed("STATE, in a revision", lambda: ann.ok("STATE hero lives 69 to 90 years"))
    check_answers(ann)
    time_constrains(ann, "CONSTRAINS, for a revision")
    assert timed("SUBMIT, for a revision", lambda: ann.ok("SUBMIT")) == ["revised"]
    assert ann.ask("WITHDRAW s0")[0][:2] == ["ERR", "in-use"]

    last = f"s{WORLD_SIZE // story_size - 1}"
    bo.ok("OPEN tiny")
    bo.ok("STATE event x")
    assert bo.ask("SUBMIT")[0][:2] == ["ERR", "full"]
    assert timed("WITHDRAW", lambda: ann.ok(f"WITHDRAW {last}")) == ["withdrawn"]
    assert bo.ok("SUBMIT") == ["accepted"]
    ann.ok(f"OPEN {last}")
    assert ann.ask("SUBMIT")[0][:2] == ["ERR", "full"]

    bo.ok("WITHDRAW tiny")
    assert ann.ok("SUBMIT") == ["accepted"]


def main():
    story_size = int(sys.argv[1]) if len(sys.argv) > 1 else 1_000
    with Server("data"):
        timed("filling the world", lambda: fill(Client("ann"), story_size))

    with timed("starting again after a kill", lambda: Server("data")) as server:
        bo = Client("bo")
        check_answers(bo)
        revise_and_withdraw(Client("ann"), bo, story_size)
        bo.ok("OPEN small")
        a, b = events[2], events[-1]
        timed("STATE", lambda: bo.ok("STATE " + relation(a, b, 0)))
        a, b = sorted([a, b], key=history.get)
        assert timed("a refusal", lambda: bo.ask(f"STATE {b} before {a}"))[0][0] == "CONFLICT"
        time_constrains(bo, "CONSTRAINS, for one statement")
        assert bo.ask("SUBMIT")[0][:2] == ["ERR", "incomplete"]
        assert bo.ask("SUBMIT anyway")[0][:2] == ["ERR", "full"]

        bo.ok("OPEN large")
        largest = write_story("large", 1_000)
        timed("STATE, for the largest story", lambda: bo.ok("STATE " + largest))
        check_answers(bo)
        time_constrains(bo, "CONSTRAINS, for the largest story")

        crowd = [Client("bo") for _ in range(40)]
        for client in crowd:
            client.socket.sendall(b"DATES *\n")
        heads = timed("DATES *, by 40 at once", lambda: [it.lines.readline() for it in crowd])
        assert heads == ["ROWS 100 MORE 1\n"] * 40, heads

        assert server.shut_down() == 0


main()
