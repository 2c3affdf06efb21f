#!/usr/bin/env python3
"""Calls the routes on tracks that are full to their limits, through two copies of the built server.

Each check has a track of its own, so they can run alone or in any order. This needs psql.
"""
import datetime
import json
import os
import subprocess
import time
from concurrent.futures import ThreadPoolExecutor

from harness import COUNT, call, proposal, running_railway, table, timed


def full_track(railway, name):
    """Returns a full track's id and those of its restrictions. SQL fills it far sooner than the routes would."""
    track = railway.add_track(name)
    statement = f"""
        insert into restriction
          (track_id, direction, from_m, to_m, speed, starts_at, job, status, proposed_by, approved_by, approved_at)
        select {track}, direction, from_m, to_m, speed, starts_at, job, 'approved',
          (select id from account where role = 'engineer'), (select id from account where role = 'controller'),
          date_trunc('milliseconds', now())
        from json_populate_recordset(null::restriction, '{json.dumps([proposal(n) for n in range(COUNT)])}')
        returning id
    """
    psql = ["psql", "-XqAt", "--set=ON_ERROR_STOP=1", os.environ["DATABASE_URL"]]
    return track, subprocess.check_output(psql, input=statement, text=True).split()


def listed_track(railway, name):
    """Like `full_track`, but the drop at post 0 is lifted, and tonight has three lists. The last moves every sign."""
    track, (first, *others) = full_track(railway, name)
    issue = f"/tracks/{track}/nights/{railway.tonight}/issue"
    for _ in range(2):
        call(railway.controller, "POST", issue, status=201)
    call(railway.controller, "PUT", "/braking-table", table(80))
    call(railway.controller, "POST", f"/restrictions/{first}/lift")
    call(railway.controller, "POST", issue, status=201)
    return track, others


def check_filling_and_reading(railway):
    engineer, track = railway.engineer, railway.add_track("Filling")

    # An approval works out the signs for when it starts. So that 2,000 of them don't take a minute,
    # each starts just before those that came before it, and then we wait for them all.
    all_started = datetime.datetime.now(datetime.timezone.utc) + datetime.timedelta(seconds=15)
    starts = [all_started - datetime.timedelta(milliseconds=n) for n in range(COUNT)]
    railway.impose_all(track, [{**proposal(n), "starts_at": starts[n].isoformat()} for n in range(COUNT)])
    time.sleep(max(0, all_started.timestamp() - time.time()) + 0.1)
    assert timed(engineer, "POST", f"/tracks/{track}/restrictions", proposal(0), 409)["code"] == "track_full"
    assert len(timed(engineer, "GET", f"/tracks/{track}/restrictions")["items"]) == 100

    stretches = timed(engineer, "GET", f"/tracks/{track}/profile?direction=increasing")["stretches"]
    assert stretches[::2] == [{key: proposal(n)[key] for key in stretches[0]} for n in range(COUNT)]
    today = timed(engineer, "GET", f"/tracks/{track}/signs")
    assert len(today["signs"]) == COUNT and today["unwarned"] == today["signs"]
    assert today["flags"]["out_of_order"]


def check_lists(railway):
    controller, engineer = railway.controller, railway.engineer
    track, ids = full_track(railway, "Lists")

    # Both copies issue at once, and only the first list has the work.
    issue = f"/tracks/{track}/nights/{railway.tonight}/issue"
    with ThreadPoolExecutor(2) as pool:
        lists = list(pool.map(lambda copy: call(controller, "POST", issue, None, 201, copy), [0, 1]))
    assert sorted((one["number"], len(one["plan"]["changes"]["install"])) for one in lists) == [(1, COUNT), (2, 0)]

    # A new table moves every sign.
    call(controller, "PUT", "/braking-table", table(80))
    assert len(timed(controller, "POST", f"/restrictions/{ids[0]}/lift")["unwarned"]) == COUNT - 1
    timed(engineer, "GET", f"/tracks/{track}/nights/{railway.tomorrow_night}")
    plan = timed(engineer, "GET", f"/tracks/{track}/nights/{railway.tonight}")["plan"]
    assert [len(plan["changes"][kind]) for kind in ["install", "change", "remove"]] == [0, COUNT - 1, 1]
    assert timed(controller, "POST", issue, status=201)["plan"] == plan
    assert timed(engineer, "GET", f"/tracks/{track}/lists/3")["plan"] == plan
    assert len(timed(engineer, "GET", f"/tracks/{track}/lists")["items"]) == 3


def check_late_approvals(railway):
    """Tomorrow goes by the last list. A later day goes by a preview, which has every sign that it needs."""
    controller, engineer = railway.controller, railway.engineer
    track, _ = listed_track(railway, "Late approvals")
    for days in [0, 2]:
        at = f"{railway.morning + datetime.timedelta(days, 60):%FT%TZ}"
        added = call(engineer, "POST", f"/tracks/{track}/restrictions", {**proposal(0), "starts_at": at}, 201)["id"]
        unwarned = timed(controller, "POST", f"/restrictions/{added}/approve")["unwarned"]
        assert [sign["drop_m"] for sign in unwarned] == ([0] if days == 0 else [])
        assert timed(engineer, "GET", f"/tracks/{track}/signs?at={at}")["unwarned"] == unwarned
        call(controller, "POST", f"/restrictions/{added}/lift")


def check_racing_liftings(railway):
    """Liftings that race take turns. None is refused, and each answer allows for all those before it."""
    _, ids = listed_track(railway, "Liftings")

    def left_by_lifting(n):
        return len(call(railway.controller, "POST", f"/restrictions/{ids[n]}/lift", copy=n % 2)["unwarned"])

    with ThreadPoolExecutor(32) as pool:
        left = sorted(pool.map(left_by_lifting, range(100)))
    assert left == list(range(COUNT - 101, COUNT - 1)), f"{len(set(left))} of 100 answers differ"


def check_largest_repeats(railway):
    """Today has no signs up, so each copy names every warning on the track."""
    controller = railway.controller
    track, ids = listed_track(railway, "Repeats")
    for lifted in ids[:100]:  # This leaves 101 places, for three repeats of 31 and one of 8.
        call(controller, "POST", f"/restrictions/{lifted}/lift")

    now = datetime.datetime.now(datetime.timezone.utc)
    shifts = [{"starts_at": f"{now + datetime.timedelta(minutes=n + 1):%FT%T}.000Z"} for n in range(31)]
    repeat = f"/restrictions/{ids[-1]}/repeat"
    needed = call(railway.engineer, "GET", f"/tracks/{track}/signs")["signs"]
    for _ in range(3):
        copies = timed(controller, "POST", repeat, {"shifts": shifts}, 201)["restrictions"]
        assert [{"starts_at": one["starts_at"]} for one in copies] == shifts
        assert all(one["unwarned"] == needed for one in copies)
    assert call(controller, "POST", repeat, {"shifts": shifts[:9]}, 409)["code"] == "track_full"
    call(controller, "POST", repeat, {"shifts": shifts[:8]}, 201)


if __name__ == "__main__":
    with running_railway() as railway:
        check_filling_and_reading(railway)
        check_lists(railway)
        check_late_approvals(railway)
        check_racing_liftings(railway)
        check_largest_repeats(railway)
