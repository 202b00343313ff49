#!/usr/bin/env python3
"""Tries the built server on the largest maps that have a lot column."""
from harness import ROOM, Team, running_server, settle_largest_map


def try_lot_columns(team):
    header = "lot,wafer,x,y,bin\n"
    rows = "".join(f"A,1,{x},{y},1\n" for x in range(1500) for y in range(1500))
    summary = settle_largest_map(team, "one-lot", header + rows)
    assert summary["counts"]["started"] == 1500**2
    problem = settle_largest_map(team, "last-row", header + rows + "B,1,0,0,1\n")["problem"]
    assert problem == "wafer 1 has rows from two lots, A and B"

    longest = "".join(f"{letter * (ROOM // 2)},1,0,0,1\n" for letter in "AB")
    problem = settle_largest_map(team, "longest", header + longest)["problem"]
    assert problem == f"wafer 1 has rows from two lots, {'A' * 64} and {'B' * 64}"


if __name__ == "__main__":
    with running_server():
        try_lot_columns(Team("ann"))
