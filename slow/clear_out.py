#!/usr/bin/env python3
"""Times one team's lots while another clears out thousands of old ones. It takes a few minutes.

    stet build && DATA=$(mktemp -d) PROGRAM=tmp/main URL=http://127.0.0.1:8080 slow/clear_out.py
"""
import os
import sys
import time
import urllib.error
from concurrent.futures import ThreadPoolExecutor

sys.path.insert(0, os.path.join(os.path.dirname(__file__), "..", "test"))
from harness import Team, make_lot, running_server, send

SMALL, LARGE = make_lot(wafers=25, side=10), make_lot(wafers=25, side=300)


def time_to_reconcile(team, lot):
    (form, counts), name = lot, f"N{time.monotonic_ns()}"
    began = time.monotonic()
    team.upload(name, form)
    assert team.counts(name) == counts
    return time.monotonic() - began


def add_old_lots(team, count):
    names = [f"old{n}" for n in range(count)]
    with ThreadPoolExecutor(8) as pool:
        list(pool.map(lambda name: team.upload(name, SMALL[0]), names))
    assert all(team.counts(name) == SMALL[1] for name in names)
    return names


def delete(team, name):
    assert send(team.token, "DELETE", f"{team.lots}/{name}").status == 204
    try:
        team.open(f"/{name}")
        assert False, f"{name} is still there"
    except urllib.error.HTTPError as refusal:
        assert refusal.code == 404


def slowest_beside(busy, own_lot, urgent, urgent_lot):
    """The urgent team sends lots, one after another, until the busy team's is reconciled."""
    with ThreadPoolExecutor(1) as pool:
        own = pool.submit(time_to_reconcile, busy, own_lot)
        time.sleep(0.05)
        times = [time_to_reconcile(urgent, urgent_lot)]
        while not own.done():
            times.append(time_to_reconcile(urgent, urgent_lot))
    print(f"the busy team's lot took {own.result():.2f} s")
    return max(times)


def compare(what, usual, slowest):
    print(f"{what}: at most {slowest:.2f} s, against {usual:.2f} s with no deleting")
    assert slowest < 2 * usual + 1


def try_large_upload_after(busy, urgent):
    names = add_old_lots(busy, 15_000)
    usual = slowest_beside(busy, LARGE, urgent, SMALL)
    with ThreadPoolExecutor(16) as pool:
        list(pool.map(lambda name: delete(busy, name), names))
    compare("small lots", usual, slowest_beside(busy, LARGE, urgent, SMALL))


def try_small_upload_during(busy, urgent):
    names = add_old_lots(busy, 5_000)
    usual = time_to_reconcile(urgent, LARGE)
    with ThreadPoolExecutor(1) as pool:
        deletions = pool.map(lambda name: delete(busy, name), names)
        time.sleep(1)
        slowest = slowest_beside(busy, SMALL, urgent, LARGE)
        list(deletions)
    compare("large lots", usual, slowest)


def main():
    with running_server():
        busy, urgent = Team("ann"), Team("bo")
        try_large_upload_after(busy, urgent)
        try_small_upload_during(busy, urgent)


if __name__ == "__main__":
    main()
