#!/usr/bin/env python3
"""Tries the built server on the most spaces that can surround a column's name."""
from harness import ROOM, Team, running_server, settle_largest_map


def try_most_spaces(team):
    spaces = "\u00a0\u200b " * (ROOM // 12)
    header = f"wafer,x,y,bin,{spaces}result{spaces}\n"
    summary = settle_largest_map(team, "spaces", header + "1,0,0,1,fail\n")
    assert summary["counts"]["inked"] == 1


if __name__ == "__main__":
    with running_server():
        try_most_spaces(Team("ann"))
