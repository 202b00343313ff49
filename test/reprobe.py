#!/usr/bin/env python3
"""Tries the built server on the largest uploads in which dies were probed again."""
from harness import MAX_BODY, Team, make_form, running_server


def upload(team, lot, maps, good):
    form = make_form([
        *(("map", "wafer,x,y,bin\n" + rows) for rows in maps),
        ("traveler", "step,scrapped,broken\netch,,\n"),
        ("final_test", f"good,failed\n{good},0\n"),
    ])
    team.upload(lot, form)
    return len(form)


def all_good(dies):
    return dict(started=dies, good=dies, scrapped=0, inked=0, failed=0, unexplained=0)


def square(side, bin):
    return "".join(f"1,{x},{y},{bin}\n" for x in range(side) for y in range(side))


def try_one_die(team):
    upload(team, "H", ["W1,0,0,7\n" * 2_000_000 + "W1,0,0,1\n"], good=1)
    assert team.counts("H") == all_good(1)


def try_every_die_twice(team):
    assert upload(team, "twice", [square(1170, 7) + square(1170, 1)], 1170**2) > 0.9 * MAX_BODY
    assert team.counts("twice") == all_good(1170**2)
    assert team.open("/twice/dies.csv").read().count(b",1,good,") == 1170**2


def try_most_shared(team):
    """200 maps agree on one wafer's dies, and each has one more of its own."""
    shared = square(125, 1)
    maps = [f"{shared}2,{n},0,1\n" for n in range(200)]
    assert upload(team, "shared", maps, 125**2 + 200) > 0.9 * MAX_BODY
    assert team.counts("shared") == all_good(125**2 + 200)

    upload(team, "copy", [*maps[:199], shared], good=0)
    assert "it adds no dies" in team.settled("copy")["problem"]

    upload(team, "dispute", [maps[0] + "1,124,124,7\n", *maps[1:]], good=0)
    assert "disagree on die (124, 124) of wafer 1," in team.settled("dispute")["problem"]


def main():
    with running_server():
        team = Team("ann")
        try_one_die(team)
        try_every_die_twice(team)
        try_most_shared(team)


if __name__ == "__main__":
    main()
