#!/usr/bin/env python3
"""Tries the built server on the most wafers' names that it may have to compare."""
from harness import Team, running_server, settle_largest_map


def try_most_names(team):
    """200 of the longest names, of which only the last two are alike."""
    names = [f"W{n:063}" for n in range(199)] + [f"w{198:063}"]
    rows = "".join(f"{name},{x},0,1\n" for name in names for x in range(2200))
    problem = settle_largest_map(team, "names", "wafer,x,y,bin\n" + rows)["problem"]
    assert problem.startswith(f"wafers {names[198]} and {names[199]} differ only in ")


if __name__ == "__main__":
    with running_server():
        try_most_names(Team("ann"))
