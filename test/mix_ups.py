#!/usr/bin/env python3
"""Tries the built server on the largest lot columns, lists of names and padded headers."""
from load import MAX_BODY, Team, make_form, start

ROOM = MAX_BODY - 1000


def settle(team, lot, map_text):
    form = make_form([
        ("map", map_text),
        ("traveler", "step,scrapped,broken\netch,,\n"),
        ("final_test", "good,failed\n0,0\n"),
    ])
    assert 0.9 * MAX_BODY < len(form) <= MAX_BODY, len(form)
    team.upload(lot, form)
    return team.settled(lot)


def try_lot_columns(team):
    header = "lot,wafer,x,y,bin\n"
    rows = "".join(f"A,1,{x},{y},1\n" for x in range(1500) for y in range(1500))
    assert settle(team, "one-lot", header + rows)["counts"]["started"] == 1500**2
    problem = settle(team, "last-row", header + rows + "B,1,0,0,1\n")["problem"]
    assert problem == "wafer 1 has rows from two lots, A and B"

    longest = "".join(f"{letter * (ROOM // 2)},1,0,0,1\n" for letter in "AB")
    problem = settle(team, "longest", header + longest)["problem"]
    assert problem == f"wafer 1 has rows from two lots, {'A' * 64} and {'B' * 64}"


def try_most_names(team):
    """200 of the longest names, of which only the last two are alike."""
    names = [f"W{n:063}" for n in range(199)] + [f"w{198:063}"]
    rows = "".join(f"{name},{x},0,1\n" for name in names for x in range(2200))
    problem = settle(team, "names", "wafer,x,y,bin\n" + rows)["problem"]
    assert problem.startswith(f"wafers {names[198]} and {names[199]} differ only in ")


def try_most_spaces(team):
    spaces = "\u00a0\u200b " * (ROOM // 12)
    summary = settle(team, "spaces", f"wafer,x,y,bin,{spaces}result{spaces}\n1,0,0,1,fail\n")
    assert summary["counts"]["inked"] == 1


def main():
    server = start()
    try:
        team = Team("ann")
        try_lot_columns(team)
        try_most_names(team)
        try_most_spaces(team)
    finally:
        server.kill()


if __name__ == "__main__":
    main()
