#!/usr/bin/env python3
# Run this on a quiet machine, as in `PROGRAM=tmp/main PORT=4300 slow/fast_floods.py`. On a busy one,
# these floods outrun TCP while the reader waits for its core, and then it's rightly cut off.
import os
import sys

sys.path.append(os.path.join(os.path.dirname(__file__), "../test"))
from flood import expect_reader_to_outlast_floods
from harness import MAX_BODY

expect_reader_to_outlast_floods([(1000, 7), (30_000, 0), (MAX_BODY, 0)])
