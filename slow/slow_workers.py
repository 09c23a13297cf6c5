#!/usr/bin/env python3
# Run this as in `PROGRAM=tmp/main PORT=4300 slow/slow_workers.py`. It takes over two minutes, since
# only real sockets show how little the bus sees of a client's reading.
import contextlib
import os
import sys
import time

sys.path.append(os.path.join(os.path.dirname(__file__), "../test"))
from harness import Client, new_server, publish, status


# Returns the lines that are waiting, and a worker that has just taken them over.
def take_over(group, count):
    publisher = Client(f"work 0 {group} {group}", f"keep 60000 {group}", f"leave {group}")
    jobs = [f"{group} - {n:01000}" for n in range(count)]
    assert publish(publisher, jobs) == {"sent 1"}
    worker = Client()
    worker.send(f"join {group} {group}")
    return [f"msg {group} {job}" for job in jobs], worker


with new_server("1G"):
    observer = Client()
    jobs, steady = take_over("steady", 8000)
    _, deaf = take_over("deaf", 8000)
    to_read, reader = take_over("reader", 20_000)

    for second in range(130):
        steady.expect(jobs[second])
        steady.send("ack steady")
        reader.expect(*to_read[50 * second : 50 * (second + 1)])  # README.md calls this pace safe.
        with contextlib.suppress(ConnectionError):
            deaf.send("ping")
        time.sleep(1)
        if second == 70:
            assert status(observer, "deaf") == "group 0 0 0"

    assert status(observer, "reader") == "group 1 20000 0"
    assert status(observer, "steady") == "group 1 7870 0"
    steady.expect(*jobs[130:], *["ok"] * 131)
