#!/usr/bin/env python3
"""Plans a full track whose restrictions all start and end at different times of tonight's day."""
from full_day import check_day_of_shifts
from harness import COUNT, proposal, running_railway

spread = [proposal(n) for n in range(COUNT)]

with running_railway() as railway:
    check_day_of_shifts(railway, spread, drops=[terms["from_m"] for terms in spread])
