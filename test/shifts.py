#!/usr/bin/env python3
"""Plans a full track whose restrictions all start and end at different times of tonight's day."""
import datetime
from concurrent.futures import ThreadPoolExecutor

from largest import COUNT, LENGTH, TOP_SPEED, account, call, proposal, table, timed, with_servers


def run(morning, shape=proposal, is_drop=lambda n: True):
    controller, engineer = account("controller"), account("engineer")
    call(controller, "PUT", "/braking-table", table(83))
    track = {"name": "Long", "from_m": 0, "to_m": LENGTH, "line_speed": TOP_SPEED}
    call(controller, "POST", "/tracks", track, 201)

    def time_of(seconds):
        return f"{morning + datetime.timedelta(seconds=seconds):%FT%T}.000Z"

    # Each starts just before those that came before it, so that its approval has little to work out.
    def impose(n):
        times = {"from": time_of(40_000 - n), "until": time_of(40_001 + n)}
        terms = {**shape(COUNT - 1 - n), "starts_at": times["from"], "ends_at": times["until"]}
        added = call(engineer, "POST", "/tracks/1/restrictions", terms, 201, copy=n % 2)
        assert call(controller, "POST", f"/restrictions/{added['id']}/approve", copy=1 - n % 2)["unwarned"] == []
        return terms["from_m"], {"id": added["id"], "job": terms["job"], "speed": terms["speed"], **times}

    with ThreadPoolExecutor(8) as pool:
        causes = dict(pool.map(impose, range(COUNT)))

    night = morning.date() - datetime.timedelta(days=1)
    plan = timed(engineer, "GET", f"/tracks/1/nights/{night}")["plan"]
    assert timed(controller, "POST", f"/tracks/1/nights/{night}/issue", status=201)["plan"] == plan
    assert timed(engineer, "GET", "/tracks/1/lists/1")["plan"] == plan

    drops = [shape(n)["from_m"] for n in range(COUNT) if is_drop(n)]
    assert [sign["drop_m"] for sign in plan["signs"]] == drops and plan["holds"] == []
    assert plan["reasons"] == [{"sign": sign, "restrictions": [causes[sign["drop_m"]]]} for sign in plan["signs"]]
    busiest = timed(engineer, "GET", f"/tracks/1/signs?at={time_of(40_000)}")
    assert len(busiest["signs"]) == len(drops) and busiest["unwarned"] == []

    after = timed(engineer, "GET", f"/tracks/1/nights/{night + datetime.timedelta(days=1)}")["plan"]
    assert after["signs"] == [] and after["changes"]["remove"] == plan["signs"]
    assert after["holds"] == [{"sign": sign, "until": causes[sign["drop_m"]]["until"]} for sign in plan["signs"]]


if __name__ == "__main__":
    with_servers(run)
