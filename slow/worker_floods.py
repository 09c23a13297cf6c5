#!/usr/bin/env python3
# Run this as in `PROGRAM=tmp/main PORT=4300 slow/worker_floods.py`.
import os
import sys

sys.path.append(os.path.join(os.path.dirname(__file__), "../test"))
from flood import expect_worker_to_outlast_flood

for publisher_count in [1, 8, 64, 500]:
    for limit in [200, 100_000, None]:
        expect_worker_to_outlast_flood(publisher_count, limit, body_size=1)
        expect_worker_to_outlast_flood(publisher_count, limit, body_size=20, result_size=200)
    expect_worker_to_outlast_flood(publisher_count, limit=100, body_size=1000, group_count=30)
    expect_worker_to_outlast_flood(publisher_count, limit=200, body_size=20_000, result_size=20_000)
