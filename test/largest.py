#!/usr/bin/env python3
"""Fills a track to its limits through two copies of the built server, and calls every route."""
import datetime
import json
import os
import subprocess
import time
import urllib.error
import urllib.request
from concurrent.futures import ThreadPoolExecutor

ADMIN = "the admin's token for this script"
PORTS = [int(os.environ["PORT"]), int(os.environ["PORT"]) + 1]
COUNT, TOP_SPEED, LENGTH = 2000, 600, 20_000_000


def call(token, method, path, body=None, status=200, copy=0):
    data = None if body is None else json.dumps(body, indent=2).encode()
    headers = {"Authorization": f"Bearer {token}", "Content-Type": "application/json"}
    request = urllib.request.Request(f"http://127.0.0.1:{PORTS[copy]}{path}", data, headers, method=method)
    try:
        reply = urllib.request.urlopen(request, timeout=60)
    except urllib.error.HTTPError as refusal:
        reply = refusal
    text = reply.read()
    assert reply.status == status, (method, path, reply.status, text[:300])
    return json.loads(text)


def timed(token, method, path, body=None, status=200):
    began = time.monotonic()
    reply = call(token, method, path, body, status)
    print(f"{time.monotonic() - began:.3f} s  {method} {path}")
    return reply


def wait_until_up(port):
    for _ in range(600):
        try:
            return urllib.request.urlopen(f"http://127.0.0.1:{port}/healthz", timeout=5)
        except OSError:
            time.sleep(0.1)
    raise SystemExit("the server didn't start")


def account(role):
    number = call(ADMIN, "POST", "/accounts", {"name": role, "role": role}, 201)["id"]
    return call(ADMIN, "POST", f"/accounts/{number}/token", status=201)["token"]


def table(scale):
    speeds = [(high, low) for high in range(TOP_SPEED, 0, -13) for low in range(0, high, 13)]
    rows = [{"from_speed": a, "to_speed": b, "distance_m": (a - b) * scale} for a, b in speeds]
    return {"rows": rows[:1000]}


def proposal(n):
    """Each is a drop of its own, and all but a few of their warnings stand clear of the others."""
    return {
        "direction": "increasing",
        "from_m": n * 9_973,
        "to_m": n * 9_973 + 5_000,
        "speed": 1 + n * 7 % (TOP_SPEED - 1),
        "starts_at": "2000-01-01T00:00:00Z",
        "job": "\N{STEAM LOCOMOTIVE}" * 500,
    }


def run(morning):
    night = morning.date() - datetime.timedelta(days=1)
    controller, engineer = account("controller"), account("engineer")
    assert len(timed(controller, "PUT", "/braking-table", table(83))["rows"]) == 1000
    track = {"name": "Long", "from_m": 0, "to_m": LENGTH, "line_speed": TOP_SPEED}
    call(controller, "POST", "/tracks", track, 201)

    # An approval works out the signs for when it starts. So that 2,000 of them don't take a minute,
    # each starts just before those that came before it, and then we wait for them all.
    all_started = datetime.datetime.now(datetime.timezone.utc) + datetime.timedelta(seconds=15)

    def impose(n):
        terms = {**proposal(n), "starts_at": (all_started - datetime.timedelta(milliseconds=n)).isoformat()}
        added = call(engineer, "POST", "/tracks/1/restrictions", terms, 201, copy=n % 2)
        return call(controller, "POST", f"/restrictions/{added['id']}/approve", copy=1 - n % 2)["id"]

    began = time.monotonic()
    with ThreadPoolExecutor(8) as pool:
        ids = list(pool.map(impose, range(COUNT)))
    print(f"{time.monotonic() - began:.3f} s  {COUNT} proposals and approvals")
    time.sleep(max(0, all_started.timestamp() - time.time()) + 0.1)
    assert timed(engineer, "POST", "/tracks/1/restrictions", proposal(0), 409)["code"] == "track_full"
    assert len(timed(engineer, "GET", "/tracks/1/restrictions")["items"]) == 100

    stretches = timed(engineer, "GET", "/tracks/1/profile?direction=increasing")["stretches"]
    assert stretches[::2] == [{key: proposal(n)[key] for key in stretches[0]} for n in range(COUNT)]
    today = timed(engineer, "GET", "/tracks/1/signs")
    assert len(today["signs"]) == COUNT and today["unwarned"] == today["signs"]
    assert today["flags"]["out_of_order"]

    # Both copies issue at once, and only the first list has the work.
    issue = f"/tracks/1/nights/{night}/issue"
    with ThreadPoolExecutor(2) as pool:
        lists = list(pool.map(lambda copy: call(controller, "POST", issue, None, 201, copy), [0, 1]))
    assert sorted((one["number"], len(one["plan"]["changes"]["install"])) for one in lists) == [(1, COUNT), (2, 0)]

    # A new table moves every sign.
    call(controller, "PUT", "/braking-table", table(80))
    assert len(timed(controller, "POST", f"/restrictions/{ids[0]}/lift")["unwarned"]) == COUNT - 1
    timed(engineer, "GET", f"/tracks/1/nights/{night + datetime.timedelta(days=1)}")
    plan = timed(engineer, "GET", f"/tracks/1/nights/{night}")["plan"]
    assert [len(plan["changes"][kind]) for kind in ["install", "change", "remove"]] == [0, COUNT - 1, 1]
    assert timed(controller, "POST", issue, status=201)["plan"] == plan
    assert timed(engineer, "GET", "/tracks/1/lists/3")["plan"] == plan
    assert len(timed(engineer, "GET", "/tracks/1/lists")["items"]) == 3

    # Tomorrow goes by the last list. A later day goes by a preview, which has every sign that it needs.
    for days in [0, 2]:
        at = f"{datetime.datetime.fromisoformat(plan['morning'][:-1]) + datetime.timedelta(days, 60):%FT%TZ}"
        added = call(engineer, "POST", "/tracks/1/restrictions", {**proposal(0), "starts_at": at}, 201)["id"]
        unwarned = timed(controller, "POST", f"/restrictions/{added}/approve")["unwarned"]
        assert [sign["drop_m"] for sign in unwarned] == ([0] if days == 0 else [])
        assert timed(engineer, "GET", f"/tracks/1/signs?at={at}")["unwarned"] == unwarned
        call(controller, "POST", f"/restrictions/{added}/lift")

    # Liftings that race take turns. None is refused, and each answer allows for all those before it.
    def left_by_lifting(n):
        return len(call(controller, "POST", f"/restrictions/{ids[n]}/lift", copy=n % 2)["unwarned"])

    with ThreadPoolExecutor(32) as pool:
        left = sorted(pool.map(left_by_lifting, range(1, 101)))
    assert left == list(range(COUNT - 101, COUNT - 1)), f"{len(set(left))} of 100 answers differ"

    # The largest repeats. Today has no signs up, so each copy names every warning on the track.
    now = datetime.datetime.now(datetime.timezone.utc)
    shifts = [{"starts_at": f"{now + datetime.timedelta(minutes=n + 1):%FT%T}.000Z"} for n in range(31)]
    repeat = f"/restrictions/{ids[-1]}/repeat"
    needed = call(engineer, "GET", "/tracks/1/signs")["signs"]
    for _ in range(3):
        copies = timed(controller, "POST", repeat, {"shifts": shifts}, 201)["restrictions"]
        assert [{"starts_at": one["starts_at"]} for one in copies] == shifts
        assert all(one["unwarned"] == needed for one in copies)
    assert call(controller, "POST", repeat, {"shifts": shifts[:9]}, 409)["code"] == "track_full"
    call(controller, "POST", repeat, {"shifts": shifts[:8]}, 201)


def with_servers(scene):
    # The morning is half a day away, so that it can't come while this runs.
    morning = datetime.datetime.now(datetime.timezone.utc) + datetime.timedelta(hours=12)
    settings = {**os.environ, "ADMIN_TOKEN": ADMIN, "TIME_ZONE": "UTC", "MORNING": f"{morning:%H:%M}"}
    servers = [subprocess.Popen([os.environ["PROGRAM"]], env={**settings, "PORT": str(port)}) for port in PORTS]
    try:
        for port in PORTS:
            wait_until_up(port)
        scene(morning.replace(second=0, microsecond=0))
    finally:
        for server in servers:
            server.terminate()
        for server in servers:
            server.wait()


if __name__ == "__main__":
    with_servers(run)
