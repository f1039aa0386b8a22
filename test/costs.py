#!/usr/bin/env python3
"""Checks what the calls in tests/costs.tests cost, on a small board and on a large one.

`stet eval --cost` counts a call's work, so unlike a timing, each run gives the same numbers.
"""
import json
import subprocess
import sys


def costs(function, choices):
    """Returns the work of ten calls on the small board and the large one, for each choice."""
    arguments = [f"each({choice})" for choice in choices + ["false, true", "10, 20"]]
    line = f"{function}({', '.join(arguments)})"
    command = ["stet", "eval", "tests/costs.tests", "--cost", "--json", "--for", "5m", line]
    [ran] = json.loads(subprocess.run(command, stdout=subprocess.PIPE, check=True).stdout)["lines"]
    assert ran["is_complete"] and ran["cases"], ran["message"]
    work = {}
    for case in ran["cases"]:
        assert case["ending"] == "finished", case
        *choice, is_large, calls = case["choices"]

        # The difference leaves out the work of making the board.
        pair = work.setdefault(" ".join([function] + choice), [0, 0])
        pair[is_large == "true"] += case["work"] if calls == "20" else -case["work"]
    return work


def check(work, most):
    for name, (small, large) in work.items():
        if not 0 < large <= most * small:
            sys.exit(f"{name}: the work went from {small} to {large}")


# Crossing more empty space costs nothing at all, in any form of line.
check(costs("cross_gap", ["Form.all", "Values.all", "Direction.all", "Call.all"]), 1)

# A line with 16 times the cells has one more level in its trees.
check(costs("use_run", ["Values.all", "Call.all"]), 2)

# A turn of 16 times the steps has more to sort, but finds each run only once.
check(costs("sweep_run", ["Values.all", "Sweep.all"]), 2 * 16)

# Nor does each of its slides pay again for the cells that it has emptied.
check(costs("shuttle", ["Values.all", "Clutter.all"]), 2 * 16)
