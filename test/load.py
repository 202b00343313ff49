#!/usr/bin/env python3
"""Tries the built server on the largest uploads, and on bursts, one of them cut short by a kill."""
import json
import threading
import time
from concurrent.futures import ThreadPoolExecutor

from harness import MAX_BODY, ROOM, Team, make_form, make_lot, running_server

MAX_LISTED = 5_000_000
UNPROBED_COUNTS = dict(
    started=MAX_LISTED, good=0, scrapped=MAX_LISTED, inked=0, failed=0, unexplained=0
)


def try_largest(team, lot, wafers, side):
    form, counts = make_lot(wafers, side)
    assert 0.9 * MAX_BODY < len(form) <= MAX_BODY, len(form)
    team.upload(lot, form)
    assert team.counts(lot) == counts
    assert len(json.load(team.open(f"/{lot}/wafers/1?limit=10000"))["dies"]) == 10_000

    sheet = team.open(f"/{lot}/dies.csv").read()
    assert sheet.count(b"\n") == counts.pop("started") + 1
    assert {fate: sheet.count(f",{fate},".encode()) for fate in counts} == counts


def try_lopsided(team):
    """A job that runs out of time is tried for ever, so no upload may be too much for one."""
    for lot, more_map, more_traveler, status in [
        ("most-steps", "", "a,,\n" * (ROOM // 4), "reconciled"),
        ("most-listings", "", "a," + "1 " * (ROOM // 2) + ",\n", "reconciled"),
        ("most-repeats", "1,0,0,1\n" * (ROOM // 8), "", "reconciled"),
        ("most-cells", "," * ROOM, "", "rejected"),
        ("longest-name", "", "a," + "x" * ROOM + ",\n", "rejected"),
    ]:
        files = [
            ("map", "wafer,x,y,bin\n1,0,0,1\n" + more_map),
            ("traveler", "step,scrapped,broken\netch,,\n" + more_traveler),
            ("final_test", "good,failed\n0,0\n"),
        ]
        team.upload(lot, make_form(files))
        summary = team.settled(lot)
        assert summary["status"] == status, (lot, summary["status"])
        assert len(summary.get("problem", "")) < 1000, f"{lot}'s problem would be kept in memory"


def make_unprobed_lot(wafers, step="etch"):
    """Returns a form whose start list has 5,000,000 dies, all of them scrapped before probe."""
    rows = "".join(f"{wafer},{MAX_LISTED // len(wafers)}\n" for wafer in wafers)
    return make_form([
        ("starts", "wafer,dies\n" + rows),
        ("traveler", f"step,scrapped,broken\n{step},{' '.join(wafers)},\n"),
        ("final_test", "good,failed\n0,0\n"),
    ])


def try_largest_list(team):
    team.upload("G", make_unprobed_lot([f"W{n + 1}" for n in range(25)]))
    assert team.counts("G") == UNPROBED_COUNTS
    page = json.load(team.open("/G/wafers/W25?from=190000&limit=10000"))
    assert page["dies"] == [{"fate": "scrapped", "basis": "traced"}] * 10_000 and "next" not in page

    sheet = team.open("/G/dies.csv")
    sheet.readline()
    for n in range(25):
        rows = f"G,W{n + 1},,,,scrapped,traced,etch,scrapped\r\n".encode() * 200_000
        assert sheet.read(len(rows)) == rows
    assert sheet.read() == b""


def try_most_files(team):
    """200 maps, a start list and a final test by wafer. The last wafer broke during probe."""
    wafers, dies = range(1, 201), 118 * 118
    rows = "".join(f"@,{x},{y},1\n" for x in range(118) for y in range(118))
    files = [("map", "wafer,x,y,bin\n" + rows.replace("@", str(n))) for n in wafers]
    listed = "".join(f"{n},{dies}\n" for n in wafers[:-1]) + f"200,{MAX_LISTED - 199 * dies}\n"
    files.append(("starts", "wafer,dies\n" + listed))
    files.append(("traveler", "step,scrapped,broken\nprobe,,200\n"))
    tested = "".join(f"{n},{n},1\n" for n in wafers[:-1])
    files.append(("final_test", "wafer,good,failed\n" + tested))
    team.upload("most-files", make_form(files))
    assert team.counts("most-files")["started"] == MAX_LISTED
    summary = team.settled("most-files")
    assert [wafer["counts"]["good"] for wafer in summary["wafers"]] == [*wafers[:-1], 0]


def try_longest_rows_by_wafer(team):
    strays = "".join(f"{n:07},0,0\n" for n in range(ROOM // 12))
    for lot, more_starts, more_tests, named in [
        ("most-starts", "1,1\n" * (ROOM // 4), "", "wafer 1 "),
        ("most-retests", "", "1,0,0\n" * (ROOM // 6), "wafer 1 "),
        ("most-strays", "", strays, "wafer 0000000 "),
        ("longest-stray", "", "x" * ROOM + ",0,0\n", "wafer " + "x" * 64 + " "),
    ]:
        files = [
            ("starts", "wafer,dies\n1,1\n" + more_starts),
            ("traveler", "step,scrapped,broken\netch,1,\n"),
            ("final_test", "wafer,good,failed\n1,0,0\n" + more_tests),
        ]
        team.upload(lot, make_form(files))
        assert named in team.settled(lot)["problem"], lot


def try_short_lists(busy, urgent):
    """A hundred lists of a few bytes, and eight of their downloads, which each take gigabytes."""
    form = make_unprobed_lot(["w" * 64], step="\u20ac" * 200)
    small, counts = make_lot(wafers=3, side=10)
    is_done = threading.Event()

    def read_until_done(sheet):
        with sheet:
            while not is_done.is_set():
                assert sheet.read(1 << 20), "the urgent lot waited for a whole download"

    with ThreadPoolExecutor(8) as pool:
        list(pool.map(lambda n: busy.upload(f"S{n}", form), range(100)))
        assert busy.counts("S0") == UNPROBED_COUNTS
        readers = [pool.submit(read_until_done, busy.open("/S0/dies.csv")) for _ in range(8)]
        try:
            urgent.upload("S", small)
            assert urgent.counts("S") == counts
        finally:
            is_done.set()

    for reader in readers:
        reader.result()
    assert all(busy.counts(f"S{n}") == UNPROBED_COUNTS for n in range(100))


def try_largest_burst(busy, urgent):
    """The wait is counted in the busy team's uploads, since seconds depend on the machine."""
    largest, largest_counts = make_lot(wafers=1, side=1620)
    small, counts = make_lot(wafers=3, side=100)
    with ThreadPoolExecutor(4) as pool:
        burst = [pool.submit(busy.upload, f"L{n}", largest) for n in range(24)]
        while (before := sum(each.done() for each in burst)) < len(burst):
            lot = f"U{time.monotonic_ns()}"
            urgent.upload(lot, small)
            assert urgent.counts(lot) == counts
            waited_for = sum(each.done() for each in burst) - before
            assert waited_for <= 6, f"the urgent lot waited for {waited_for} large uploads"

    for n, upload in enumerate(burst):
        upload.result()
        assert busy.counts(f"L{n}") == largest_counts


def main():
    with running_server():
        busy, urgent = Team("ann"), Team("bo")
        try_largest(busy, "one-wafer", wafers=1, side=1620)
        try_largest(busy, "most-wafers", wafers=200, side=118)
        try_lopsided(busy)
        try_largest_list(busy)
        try_most_files(busy)
        try_longest_rows_by_wafer(busy)
        try_short_lists(busy, urgent)
        try_largest_burst(busy, urgent)

        # With few files and many dies, a lot takes much longer to reconcile than to upload.
        form, counts = make_lot(wafers=3, side=150)
        with ThreadPoolExecutor(32) as pool:
            list(pool.map(lambda n: busy.upload(f"A{n}", form), range(100)))
        urgent.upload("B1", form)
        assert urgent.counts("B1") == counts
        assert busy.backlog() > 0, "the urgent lot came after the whole backlog"

    # That server was killed with its backlog still queued.
    with running_server() as server:
        assert all(busy.counts(f"A{n}") == counts for n in range(100))

        server.terminate()
        assert server.wait(30) == 0, "the server didn't stop cleanly"


if __name__ == "__main__":
    main()
