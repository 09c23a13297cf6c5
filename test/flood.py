# Floods a reader or a worker that keeps up.
import contextlib
import math
import os
import re
import selectors
import socket

from harness import Client, new_server

READ, WRITE = selectors.EVENT_READ, selectors.EVENT_WRITE


# Runs this script and its server on one core, so a busy machine can't hold up just the reader.
# Scripts that run side by side choose different cores.
@contextlib.contextmanager
def one_core(choose=min):
    cores = os.sched_getaffinity(0)
    os.sched_setaffinity(0, {choose(cores)})
    try:
        yield
    finally:
        os.sched_setaffinity(0, cores)


# The publishers all send as fast as they can. The reader discards whatever it's sent before any of
# them sends more, which takes it almost no time. It gets a copy for each of its groups too.
def expect_reader_to_get_a_flood(publisher_count, body_size, group_count):
    groups = [f"g{n}" for n in range(group_count)]
    reader = Client("sub >", *(f"join {group} flood" for group in groups))
    message = "flood - " + "f" * body_size + "\n"
    line, copies = f"pub {message}".encode(), [f"msg {via} {message}" for via in ["-", *groups]]

    # This is four times what may wait for one client, where a copy counts as 64 bytes and its body.
    each = math.ceil((128 << 20) / ((64 + body_size) * len(copies) * publisher_count))
    missing = each * publisher_count * sum(map(len, copies))

    lines, unused = memoryview(line * each), bytearray(8 << 20)
    unsent = {Client().socket: lines for _ in range(publisher_count)}
    with selectors.DefaultSelector() as selector:
        selector.register(reader.socket, READ)
        for publisher in unsent:
            selector.register(publisher, READ | WRITE)
        reader.socket.setblocking(False)

        while missing > 0:
            ready = selector.select(30)
            assert ready, "the flood stopped"
            for key, events in ready:
                with contextlib.suppress(BlockingIOError):
                    while missing > 0:
                        received = reader.socket.recv_into(unused, 0, socket.MSG_TRUNC)
                        assert received > 0, "the reader was cut off"
                        missing -= received

                if (publisher := key.fileobj) not in unsent:
                    continue
                if events & READ:
                    assert b"error" not in publisher.recv(1 << 18)
                if events & WRITE:
                    unsent[publisher] = unsent[publisher][publisher.send(unsent[publisher]) :]
                    if not unsent[publisher]:
                        selector.modify(publisher, READ)

    reader.socket.settimeout(30)
    reader.send("ping")
    reader.expect("pong")


# Each kind is a body's size, and a number of groups for the reader to join.
def expect_reader_to_outlast_floods(kinds):
    for publisher_count in [1, 16, 64]:
        for body_size, group_count in kinds:
            print(f"{publisher_count} publishers, {body_size} bytes, {group_count} groups")
            with one_core(), new_server(memory="1G"):
                expect_reader_to_get_a_flood(publisher_count, body_size, group_count)


# The publishers each send `job` `count` times, as fast as they can. For each copy, the worker sends
# `result` and an ack, and only reads on once it has. Returns the publishers' responses when they've
# all come, and the worker has had `copies` copies.
def flood_worker(worker, copies, publisher_count, job, count, result=b""):
    lines = memoryview(f"pub {job}\n".encode() * count)
    publishers = [Client("sub unused") for _ in range(publisher_count)]  # So they all start at once.
    unsent = {publisher.socket: lines for publisher in publishers}
    responses = {publisher: bytearray() for publisher in unsent}
    unanswered, owed, partial = publisher_count * count, bytearray(), b""
    with selectors.DefaultSelector() as selector:
        worker.socket.setblocking(False)
        selector.register(worker.socket, READ)
        for publisher in unsent:
            selector.register(publisher, READ | WRITE)

        while copies > 0 or unanswered > 0:
            ready = selector.select(30)
            assert ready, "the flood stopped"
            for key, events in ready:
                with contextlib.suppress(BlockingIOError):
                    while copies > 0:
                        if owed:
                            del owed[: worker.socket.send(owed)]
                            continue
                        received = worker.socket.recv(1 << 16)
                        assert received and b"bye" not in received, f"cut off with {copies} to go"
                        whole, _, partial = (partial + received).rpartition(b"\n")
                        groups = re.findall(rb"msg (\w+)", whole)
                        copies -= len(groups)
                        owed += b"".join(result + b"ack " + group + b"\n" for group in groups)
                selector.modify(worker.socket, WRITE if owed else READ)

                if (publisher := key.fileobj) not in unsent:
                    continue
                if events & READ:
                    received = publisher.recv(1 << 18)
                    responses[publisher] += received
                    unanswered -= received.count(b"\n")
                if events & WRITE:
                    unsent[publisher] = unsent[publisher][publisher.send(unsent[publisher]) :]
                    if not unsent[publisher]:
                        selector.modify(publisher, READ)

    worker.socket.settimeout(30)
    return {line for each in responses.values() for line in each.decode().splitlines()}


# Each group is sent twice what may wait in it. With `result_size`, the worker publishes a result
# for each copy. With no limit, it comes by `join`.
def expect_worker_to_outlast_flood(publisher_count, limit, body_size, group_count=1, result_size=0):
    print(f"{publisher_count} publishers, limit {limit}, {body_size} bytes, {group_count} groups, {result_size} back")
    verb = "join" if limit is None else f"work {limit}"
    result = b"pub results - " + b"r" * result_size + b"\n" if result_size else b""
    count = math.ceil((64 << 20) / ((64 + body_size) * publisher_count))
    with one_core(max), new_server("1G"):
        worker = Client(*(f"{verb} g{n} jobs" for n in range(group_count)))
        copies = count * publisher_count * group_count
        responses = flood_worker(worker, copies, publisher_count, "jobs - " + "j" * body_size, count, result)
        assert responses == {f"sent {group_count}"}
