#!/usr/bin/env python3
# Run this as in `PROGRAM=tmp/main PORT=4300 slow/many_full_groups.py`. A publisher makes a worker
# too slow, and its connection has to outlast passing on nearly 8 million of that worker's copies.
import os
import sys

sys.path.append(os.path.join(os.path.dirname(__file__), "../test"))
from harness import MAX_BODY, Client, new_server, publish, status

with new_server("2G"):
    groups, count = [f"g{n}" for n in range(20)], 390_000
    paused, publisher = Client("join trial trial"), Client()
    heirs = [Client("join trial trial") for _ in groups]
    for key in range(1000):
        publish(publisher, [f"trial {key}"])
        paused.send("ping")
        if list(iter(paused.read, "pong")):
            break

    for heir, group in zip(heirs, groups):
        heir.send(f"join {group} j")
        list(iter(heir.read, "ok"))
    paused.do("work 0 w big", *(f"work 0 {group} j" for group in groups))
    assert publish(publisher, [f"j {key}"] * count) == {"sent 20"}
    publisher.socket.settimeout(300)
    assert publish(publisher, ["big - " + "b" * MAX_BODY] * 32, at_once=1) == {"sent 1"}
    paused.expect("bye too_slow")
    assert {status(publisher, group) for group in groups} == {f"group 1 {count} 0"}
