"""What the scripts in test/ and slow/ share: the built server, a team that calls it, and forms."""
import contextlib
import json
import os
import subprocess
import time
import urllib.request

MAX_BODY = 32 << 20
ROOM = MAX_BODY - 1000  # for one large file, beside the form's small ones


@contextlib.contextmanager
def running_server():
    """Starts the server, and kills it at the end of the block."""
    server = subprocess.Popen([os.environ["PROGRAM"]], stdout=subprocess.PIPE)
    try:
        assert server.stdout.readline(), "the server didn't start"
        yield server
    finally:
        server.kill()
        server.wait()


def send(token, method, path, body=None, content_type="application/json"):
    headers = {"content-type": content_type}
    if token:
        headers["authorization"] = f"Bearer {token}"
    request = urllib.request.Request(os.environ["URL"] + path, body, headers, method=method)
    return urllib.request.build_opener(urllib.request.ProxyHandler({})).open(request, timeout=120)


class Team:
    def __init__(self, name):
        login = json.dumps({"name": name, "password": "a long password"}).encode()
        self.token = json.load(send(None, "POST", "/join", login))["token"]
        team = json.load(send(self.token, "POST", "/teams", json.dumps({"name": name}).encode()))
        self.lots = f"/teams/{team['id']}/lots"

    def open(self, path):
        return send(self.token, "GET", self.lots + path)

    def upload(self, lot, form):
        content_type = "multipart/form-data; boundary=cut"
        assert send(self.token, "PUT", f"{self.lots}/{lot}", form, content_type).status == 202

    def settled(self, lot):
        deadline = time.monotonic() + 120
        while (summary := json.load(self.open(f"/{lot}")))["status"] == "queued":
            assert time.monotonic() < deadline, f"{lot} is still queued"
            time.sleep(0.02)
        return summary

    def counts(self, lot):
        summary = self.settled(lot)
        assert summary["status"] == "reconciled", summary
        return summary["counts"]

    def backlog(self):
        lots = json.load(self.open("?limit=500"))["lots"]
        return sum(lot["status"] == "queued" for lot in lots)


def make_form(files):
    form = "".join(
        f'--cut\r\nContent-Disposition: form-data; name="{name}"; filename="a.csv"\r\n\r\n{text}\r\n'
        for name, text in files
    )
    return (form + "--cut--\r\n").encode()


def make_lot(wafers, side):
    """Returns a form and its counts. Each tenth column is inked, and wafer 2 is broken, if any."""
    rows = "".join(
        f"@,{x},{y},{7 if x % 10 == 0 else 1}\n" for x in range(side) for y in range(side)
    )
    broken = wafers >= 2
    started = wafers * side * side
    scrapped = broken * side * side
    inked = (wafers - broken) * side * len(range(0, side, 10))
    good = started - scrapped - inked - 50
    files = [("map", "wafer,x,y,bin\n" + rows.replace("@", str(n + 1))) for n in range(wafers)]
    files.append(("traveler", f"step,scrapped,broken\netch,,{2 if broken else ''}\n"))
    files.append(("final_test", f"good,failed\n{good},43\n"))
    counts = dict(started=started, good=good, scrapped=scrapped, inked=inked, failed=43)
    return make_form(files), {**counts, "unexplained": 7}


def settle_largest_map(team, lot, map_text):
    """Uploads a lot whose one map nearly fills the form, and returns its summary."""
    form = make_form([
        ("map", map_text),
        ("traveler", "step,scrapped,broken\netch,,\n"),
        ("final_test", "good,failed\n0,0\n"),
    ])
    assert 0.9 * MAX_BODY < len(form) <= MAX_BODY, len(form)
    team.upload(lot, form)
    return team.settled(lot)
