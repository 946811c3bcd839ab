"""How the scripts time requests.

A limit is a slowdown: how many times as long one request may take as some usual one does on the
same server. That holds on a slow machine too.
"""
import statistics
import time

from harness import Client, Server


def measure(work):
    """Returns the seconds that it took, and its result."""
    began = time.monotonic()
    result = work()
    return time.monotonic() - began, result


def report(label, seconds):
    print(f"{seconds:8.3f} s  {label}", flush=True)


def timed(label, work):
    """Reports how long it took, and returns its result."""
    seconds, result = measure(work)
    report(label, seconds)
    return result


def seconds_for(send, request, expected):
    """`send` is a client's `ask` or `page`. The reply has to begin with the expected words."""
    seconds, (head, _) = measure(lambda: send(request))
    assert head[: len(expected)] == expected, (request[:60], head[:5])
    return seconds


def median_seconds(send, request, expected, tries):
    return statistics.median(seconds_for(send, request, expected) for _ in range(tries))


def least_seconds(send, request, expected, tries):
    """More tries keep a pause of the machine from counting."""
    return min(seconds_for(send, request, expected) for _ in range(tries))


def check_slowdown(label, seconds, usual, max_slowdown):
    slowdown = seconds / usual
    report(f"{slowdown:6.1f} times as long  {label}", seconds)
    assert slowdown <= max_slowdown, (label, slowdown, max_slowdown)


def constrains_within(max_slowdown, label, stories, requests):
    """Returns the rows of CONSTRAINS, on a new server that has had these stories and requests.

    Its slowdown is against a WHEN. One that's too slow may take minutes, so it gets just one try,
    which is given up at the limit.
    """
    with Server():
        client = Client("ann")
        for name, sentences in stories:
            client.publish(name, sentences)
        for request in requests:
            client.ok(request)

        usual = median_seconds(client.ask, f"WHEN {client.ok('DATES')[0][0]}", ["OK"], tries=9)
        allowed = max_slowdown * usual + 1  # The second is for a pause of the machine.
        report(f"allowed for {label}", allowed)
        client.socket.settimeout(allowed)
        return [" ".join(row) for row in timed("taken", lambda: client.ok("CONSTRAINS"))]
