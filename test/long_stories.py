#!/usr/bin/env python3
"""Times CONSTRAINS for long drafts, among long stories whose characters all live through a siege."""
from harness import constrains_within


def check_the_longest():
    """This may take about what it once took among stories of 50 statements."""
    stories = [("war", ["event siege"] + [f"event b{j}" for j in range(999)])]
    for k in range(24):
        stories.append((f"cast{k}", [f"character c{i}" for i in range(1_000)]))
        stories.append((f"roll{k}", [f"war/siege during cast{k}/c{i}" for i in range(1_000)]))
    draft = "; ".join(f"war/b{j} at most 2 years after war/siege" for j in range(999))
    rows = constrains_within(1_000, "the longest", stories, ["OPEN d", f"STATE {draft}"])
    assert rows == ["war ann gap war/siege war/b0"], rows


check_the_longest()
