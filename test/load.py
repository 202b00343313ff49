#!/usr/bin/env python3
"""Tries the built server on the largest uploads, and on bursts, one of them cut short by a kill."""
import json
import os
import subprocess
import time
import urllib.request
from concurrent.futures import ThreadPoolExecutor

MAX_BODY = 32 << 20


def start():
    server = subprocess.Popen([os.environ["PROGRAM"]], stdout=subprocess.PIPE)
    assert server.stdout.readline(), "the server didn't start"
    return server


def send(token, method, path, body=None, content_type="application/json"):
    headers = {"content-type": content_type}
    if token:
        headers["authorization"] = f"Bearer {token}"
    request = urllib.request.Request(os.environ["URL"] + path, body, headers, method=method)
    return urllib.request.build_opener(urllib.request.ProxyHandler({})).open(request, timeout=120)


class Team:
    def __init__(self, name):
        login = json.dumps({"name": name, "password": "a long password"}).encode()
        self.token = json.load(send(None, "POST", "/join", login))["token"]
        team = json.load(send(self.token, "POST", "/teams", json.dumps({"name": name}).encode()))
        self.lots = f"/teams/{team['id']}/lots"

    def open(self, path):
        return send(self.token, "GET", self.lots + path)

    def upload(self, lot, form):
        content_type = "multipart/form-data; boundary=cut"
        assert send(self.token, "PUT", f"{self.lots}/{lot}", form, content_type).status == 202

    def settled(self, lot):
        deadline = time.monotonic() + 120
        while (summary := json.load(self.open(f"/{lot}")))["status"] == "queued":
            assert time.monotonic() < deadline, f"{lot} is still queued"
            time.sleep(0.02)
        return summary

    def counts(self, lot):
        summary = self.settled(lot)
        assert summary["status"] == "reconciled", summary
        return summary["counts"]

    def backlog(self):
        lots = json.load(self.open("?limit=500"))["lots"]
        return sum(lot["status"] == "queued" for lot in lots)


def make_form(files):
    form = "".join(
        f'--cut\r\nContent-Disposition: form-data; name="{name}"; filename="a.csv"\r\n\r\n{text}\r\n'
        for name, text in files
    )
    return (form + "--cut--\r\n").encode()


def make_lot(wafers, side):
    """Returns a form and its counts. Each tenth column is inked, and wafer 2 is broken, if any."""
    rows = "".join(
        f"@,{x},{y},{7 if x % 10 == 0 else 1}\n" for x in range(side) for y in range(side)
    )
    broken = wafers >= 2
    started = wafers * side * side
    scrapped = broken * side * side
    inked = (wafers - broken) * side * len(range(0, side, 10))
    good = started - scrapped - inked - 50
    files = [("map", "wafer,x,y,bin\n" + rows.replace("@", str(n + 1))) for n in range(wafers)]
    files.append(("traveler", f"step,scrapped,broken\netch,,{2 if broken else ''}\n"))
    files.append(("final_test", f"good,failed\n{good},43\n"))
    counts = dict(started=started, good=good, scrapped=scrapped, inked=inked, failed=43)
    return make_form(files), {**counts, "unexplained": 7}


def try_largest(team, lot, wafers, side):
    form, counts = make_lot(wafers, side)
    assert 0.9 * MAX_BODY < len(form) <= MAX_BODY, len(form)
    team.upload(lot, form)
    assert team.counts(lot) == counts
    assert len(json.load(team.open(f"/{lot}/wafers/1?limit=10000"))["dies"]) == 10_000

    sheet = team.open(f"/{lot}/dies.csv").read()
    assert sheet.count(b"\n") == counts.pop("started") + 1
    assert {fate: sheet.count(f",{fate},".encode()) for fate in counts} == counts


def try_lopsided(team):
    """A job that runs out of time is tried for ever, so no upload may be too much for one."""
    room = MAX_BODY - 1000
    for lot, more_map, more_traveler, status in [
        ("most-steps", "", "a,,\n" * (room // 4), "reconciled"),
        ("most-listings", "", "a," + "1 " * (room // 2) + ",\n", "reconciled"),
        ("most-repeats", "1,0,0,1\n" * (room // 8), "", "rejected"),
        ("most-cells", "," * room, "", "rejected"),
        ("longest-name", "", "a," + "x" * room + ",\n", "rejected"),
    ]:
        files = [
            ("map", "wafer,x,y,bin\n1,0,0,1\n" + more_map),
            ("traveler", "step,scrapped,broken\netch,,\n" + more_traveler),
            ("final_test", "good,failed\n0,0\n"),
        ]
        team.upload(lot, make_form(files))
        summary = team.settled(lot)
        assert summary["status"] == status, (lot, summary["status"])
        assert len(summary.get("problem", "")) < 1000, f"{lot}'s problem would be kept in memory"


def try_largest_burst(busy, urgent):
    """The wait is counted in the busy team's uploads, since seconds depend on the machine."""
    largest, largest_counts = make_lot(wafers=1, side=1620)
    small, counts = make_lot(wafers=3, side=100)
    with ThreadPoolExecutor(4) as pool:
        burst = [pool.submit(busy.upload, f"L{n}", largest) for n in range(24)]
        while (before := sum(each.done() for each in burst)) < len(burst):
            lot = f"U{time.monotonic_ns()}"
            urgent.upload(lot, small)
            assert urgent.counts(lot) == counts
            waited_for = sum(each.done() for each in burst) - before
            assert waited_for <= 6, f"the urgent lot waited for {waited_for} large uploads"

    for n, upload in enumerate(burst):
        upload.result()
        assert busy.counts(f"L{n}") == largest_counts


def main():
    server = start()
    try:
        busy, urgent = Team("ann"), Team("bo")
        try_largest(busy, "one-wafer", wafers=1, side=1620)
        try_largest(busy, "most-wafers", wafers=200, side=118)
        try_lopsided(busy)
        try_largest_burst(busy, urgent)

        # With few files and many dies, a lot takes much longer to reconcile than to upload.
        form, counts = make_lot(wafers=3, side=150)
        with ThreadPoolExecutor(32) as pool:
            list(pool.map(lambda n: busy.upload(f"A{n}", form), range(100)))
        urgent.upload("B1", form)
        assert urgent.counts("B1") == counts
        assert busy.backlog() > 0, "the urgent lot came after the whole backlog"

        server.kill()
        server.wait()
        server = start()
        assert all(busy.counts(f"A{n}") == counts for n in range(100))

        server.terminate()
        assert server.wait(30) == 0, "the server didn't stop cleanly"
    finally:
        server.kill()


if __name__ == "__main__":
    main()
