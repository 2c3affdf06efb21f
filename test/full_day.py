"""The check that test/shifts.py and slow/heaped.py each run, on restrictions of their own."""
import datetime

from harness import timed


def check_day_of_shifts(railway, proposals, drops):
    """Plans a day in which the proposals all start and end at different times, and each outlasts the next.

    `drops` has the posts that should get a sign, in order.
    """
    controller, engineer, track = railway.controller, railway.engineer, railway.add_track("Shifts")

    def time_of(seconds):
        return f"{railway.morning + datetime.timedelta(seconds=seconds):%FT%T}.000Z"

    # Each starts just before those that came before it, so that its approval has little to work out.
    shifts = [
        {**terms, "starts_at": time_of(40_000 - n), "ends_at": time_of(40_001 + n)}
        for n, terms in enumerate(reversed(proposals))
    ]
    causes = {}
    for terms, approval in zip(shifts, railway.impose_all(track, shifts)):
        assert approval["unwarned"] == []
        times = {"from": terms["starts_at"], "until": terms["ends_at"]}
        causes[terms["from_m"]] = {"id": approval["id"], "job": terms["job"], "speed": terms["speed"], **times}

    tonight = f"/tracks/{track}/nights/{railway.tonight}"
    plan = timed(engineer, "GET", tonight)["plan"]
    assert timed(controller, "POST", f"{tonight}/issue", status=201)["plan"] == plan
    assert timed(engineer, "GET", f"/tracks/{track}/lists/1")["plan"] == plan

    assert [sign["drop_m"] for sign in plan["signs"]] == drops and plan["holds"] == []
    assert plan["reasons"] == [{"sign": sign, "restrictions": [causes[sign["drop_m"]]]} for sign in plan["signs"]]
    busiest = timed(engineer, "GET", f"/tracks/{track}/signs?at={time_of(40_000)}")
    assert len(busiest["signs"]) == len(drops) and busiest["unwarned"] == []

    after = timed(engineer, "GET", f"/tracks/{track}/nights/{railway.tomorrow_night}")["plan"]
    assert after["signs"] == [] and after["changes"]["remove"] == plan["signs"]
    assert after["holds"] == [{"sign": sign, "until": causes[sign["drop_m"]]["until"]} for sign in plan["signs"]]
