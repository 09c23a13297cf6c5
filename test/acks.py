#!/usr/bin/env python3
# Checks that the built server gets to a worker's acks, however busy its publishers keep it.
import contextlib
import re
import selectors

from flood import one_core
from harness import Client, new_server, run

READ, WRITE = selectors.EVENT_READ, selectors.EVENT_WRITE


# The publishers each send `job` `count` times, as fast as they can. For each copy, the worker sends
# `result` and an ack, and only reads on once it has. Returns the publishers' responses when they've
# all come, and the worker has had `copies` copies.
def flood(worker, copies, publisher_count, job, count, result=b""):
    lines = memoryview(f"pub {job}\n".encode() * count)
    unsent = {Client().socket: lines for _ in range(publisher_count)}
    responses = {publisher: bytearray() for publisher in unsent}
    unanswered, owed, partial = publisher_count * count, bytearray(), b""
    with selectors.DefaultSelector() as selector:
        worker.socket.setblocking(False)
        selector.register(worker.socket, READ)
        for publisher in unsent:
            selector.register(publisher, READ | WRITE)

        while copies > 0 or unanswered > 0:
            ready = selector.select(30)
            assert ready, "the flood stopped"
            for key, events in ready:
                with contextlib.suppress(BlockingIOError):
                    while copies > 0:
                        if owed:
                            del owed[: worker.socket.send(owed)]
                            continue
                        received = worker.socket.recv(1 << 16)
                        assert received and b"bye" not in received, f"cut off with {copies} to go"
                        whole, _, partial = (partial + received).rpartition(b"\n")
                        groups = re.findall(rb"msg (\w+)", whole)
                        copies -= len(groups)
                        owed += b"".join(result + b"ack " + group + b"\n" for group in groups)
                selector.modify(worker.socket, WRITE if owed else READ)

                if (publisher := key.fileobj) not in unsent:
                    continue
                if events & READ:
                    received = publisher.recv(1 << 18)
                    responses[publisher] += received
                    unanswered -= received.count(b"\n")
                if events & WRITE:
                    unsent[publisher] = unsent[publisher][publisher.send(unsent[publisher]) :]
                    if not unsent[publisher]:
                        selector.modify(publisher, READ)

    worker.socket.settimeout(30)
    return {line for each in responses.values() for line in each.decode().splitlines()}


def a_worker_that_acknowledges_at_once_outlasts_eight_publishers():
    with one_core(), new_server("1G"):
        worker = Client("work 100000 w jobs")
        assert flood(worker, 800_000, 8, "jobs - hello", 100_000) == {"sent 1"}


def publishers_dont_wait_for_a_worker_that_never_acknowledges():
    with new_server("1G"):
        worker = Client("work 1 w jobs")
        assert flood(Client(), 0, 8, "jobs - hello", 100_000) == {"sent 1", "sent 0"}
        worker.expect("msg w jobs - hello", "bye too_slow")


def main():
    run(a_worker_that_acknowledges_at_once_outlasts_eight_publishers)
    run(publishers_dont_wait_for_a_worker_that_never_acknowledges)


main()
