"""What the scripts share: two copies of the built server on one database, and the largest inputs."""
import contextlib
import datetime
import json
import os
import subprocess
import time
import urllib.error
import urllib.request
from concurrent.futures import ThreadPoolExecutor

ADMIN = "the admin's token for this script"
PORTS = [int(os.environ["PORT"]), int(os.environ["PORT"]) + 1]
COUNT, TOP_SPEED, LENGTH = 2000, 600, 20_000_000


def call(token, method, path, body=None, status=200, copy=0):
    data = None if body is None else json.dumps(body, indent=2).encode()
    headers = {"Authorization": f"Bearer {token}", "Content-Type": "application/json"}
    request = urllib.request.Request(f"http://127.0.0.1:{PORTS[copy]}{path}", data, headers, method=method)
    try:
        reply = urllib.request.urlopen(request, timeout=60)
    except urllib.error.HTTPError as refusal:
        reply = refusal
    text = reply.read()
    assert reply.status == status, (method, path, reply.status, text[:300])
    return json.loads(text)


def timed(token, method, path, body=None, status=200):
    began = time.monotonic()
    reply = call(token, method, path, body, status)
    print(f"{time.monotonic() - began:.3f} s  {method} {path}")
    return reply


def wait_until_up(port):
    for _ in range(600):
        try:
            return urllib.request.urlopen(f"http://127.0.0.1:{port}/healthz", timeout=5)
        except OSError:
            time.sleep(0.1)
    raise SystemExit("the server didn't start")


def account(role):
    number = call(ADMIN, "POST", "/accounts", {"name": role, "role": role}, 201)["id"]
    return call(ADMIN, "POST", f"/accounts/{number}/token", status=201)["token"]


def table(scale):
    """The most rows that a table may have. A train takes `scale` meters to lose each km/h."""
    speeds = [(high, low) for high in range(TOP_SPEED, 0, -13) for low in range(0, high, 13)]
    rows = [{"from_speed": a, "to_speed": b, "distance_m": (a - b) * scale} for a, b in speeds]
    return {"rows": rows[:1000]}


def proposal(n):
    """Each is a drop of its own, and all but a few of their warnings stand clear of the others."""
    return {
        "direction": "increasing",
        "from_m": n * 9_973,
        "to_m": n * 9_973 + 5_000,
        "speed": 1 + n * 7 % (TOP_SPEED - 1),
        "starts_at": "2000-01-01T00:00:00Z",
        "job": "\N{STEAM LOCOMOTIVE}" * 500,
    }


class Railway:
    """A controller's and an engineer's tokens, and when tonight ends."""

    def __init__(self, morning):
        self.controller, self.engineer = account("controller"), account("engineer")
        self.morning = morning
        self.tonight = morning.date() - datetime.timedelta(days=1)
        self.tomorrow_night = morning.date()

    def add_track(self, name):
        """Sets the largest table, adds the longest and fastest track, and returns its id."""
        assert len(timed(self.controller, "PUT", "/braking-table", table(83))["rows"]) == 1000
        track = {"name": name, "from_m": 0, "to_m": LENGTH, "line_speed": TOP_SPEED}
        return call(self.controller, "POST", "/tracks", track, 201)["id"]

    def impose_all(self, track, proposals):
        """Proposes each through one copy and approves it through the other. Returns the approvals."""

        def impose(n):
            added = call(self.engineer, "POST", f"/tracks/{track}/restrictions", proposals[n], 201, copy=n % 2)
            return call(self.controller, "POST", f"/restrictions/{added['id']}/approve", copy=1 - n % 2)

        began = time.monotonic()
        with ThreadPoolExecutor(8) as pool:
            approvals = list(pool.map(impose, range(len(proposals))))
        print(f"{time.monotonic() - began:.3f} s  {len(proposals)} proposals and approvals")
        return approvals


@contextlib.contextmanager
def running_railway():
    # The morning is half a day away, so that it can't come while this runs.
    morning = datetime.datetime.now(datetime.timezone.utc) + datetime.timedelta(hours=12)
    settings = {**os.environ, "ADMIN_TOKEN": ADMIN, "TIME_ZONE": "UTC", "MORNING": f"{morning:%H:%M}"}
    servers = [subprocess.Popen([os.environ["PROGRAM"]], env={**settings, "PORT": str(port)}) for port in PORTS]
    try:
        for port in PORTS:
            wait_until_up(port)
        yield Railway(morning.replace(second=0, microsecond=0))
    finally:
        for server in servers:
            server.terminate()
        for server in servers:
            server.wait()
