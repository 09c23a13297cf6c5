#!/usr/bin/env python3
# Run this as in `PROGRAM=tmp/main PORT=4300 slow/large_fleets.py`, with `ulimit -n` at 10,000 or more.
import os
import sys

sys.path.append(os.path.join(os.path.dirname(__file__), "../test"))
from fleets import LOADS, WAYS_TO_GO, expect_fleet_to_be_handed_nothing
from fleets import expect_fleet_to_freeze_nobody, expect_questions_to_freeze_nobody

for way in WAYS_TO_GO:
    expect_fleet_to_freeze_nobody(500, way, job_count=400_000, key_count=400_000)
expect_fleet_to_freeze_nobody(4000, "close", job_count=400_000, key_count=400_000)
expect_fleet_to_freeze_nobody(500, "leave", job_count=400_000, key_count=3)
expect_fleet_to_freeze_nobody(20, "close", job_count=400_000, key_count=400_000, group_count=10)
expect_fleet_to_freeze_nobody(300, "close", job_count=10, key_count=10, group_count=3000)

for way in ["close", "reset", "bad line", "deadline", "unread"]:
    expect_questions_to_freeze_nobody(40, way, worker_count=500)
expect_questions_to_freeze_nobody(8, "close", worker_count=4000)
expect_questions_to_freeze_nobody(1, "close", worker_count=1, group_count=200)

for load in LOADS:
    for way in ["close", "reset", "shut", "bad line"]:
        expect_fleet_to_be_handed_nothing(150, load, way)
expect_fleet_to_be_handed_nothing(4000, "few groups", "close")
