#!/usr/bin/env python3
"""Plans the slowest day that we know of, which outlasts the database's wait for an idle transaction.

After `stet build`, on an empty database: PROGRAM=tmp/main PORT=8080 DATABASE_URL=... slow/heaped.py
"""
import pathlib
import sys

sys.path.insert(0, str(pathlib.Path(__file__).resolve().parents[1] / "test"))
from full_day import check_day_of_shifts
from harness import COUNT, proposal, running_railway

# They stand end to end in falling steps, and all lie within one braking distance.
heaped = [{**proposal(n), "from_m": n * 10, "to_m": n * 10 + 10, "speed": 599 - n % 599} for n in range(COUNT)]

# One that follows a slower one is never a drop, since that one outlasts it.
drops = [heaped[n]["from_m"] for n in range(COUNT) if n == 0 or n % 599]

with running_railway() as railway:
    check_day_of_shifts(railway, heaped, drops)
