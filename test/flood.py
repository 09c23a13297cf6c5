# Floods a reader that keeps up.
import contextlib
import math
import os
import selectors
import socket

from harness import Client, new_server


# Runs this script and its server on one core, so a busy machine can't hold up just the reader.
@contextlib.contextmanager
def one_core():
    cores = os.sched_getaffinity(0)
    os.sched_setaffinity(0, {min(cores)})
    try:
        yield
    finally:
        os.sched_setaffinity(0, cores)


# The publishers all send as fast as they can. The reader discards whatever it's sent before any of
# them sends more, which takes it almost no time. It gets a copy for each of its groups too.
def expect_reader_to_get_a_flood(publisher_count, body_size, group_count):
    groups = [f"g{n}" for n in range(group_count)]
    reader = Client("sub >", *(f"join {group} flood" for group in groups))
    message = "flood - " + "f" * body_size + "\n"
    line, copies = f"pub {message}".encode(), [f"msg {via} {message}" for via in ["-", *groups]]

    # This is four times what may wait for one client, where a copy counts as 64 bytes and its body.
    each = math.ceil((128 << 20) / ((64 + body_size) * len(copies) * publisher_count))
    missing = each * publisher_count * sum(map(len, copies))

    lines, unused = memoryview(line * each), bytearray(8 << 20)
    unsent = {Client().socket: lines for _ in range(publisher_count)}
    with selectors.DefaultSelector() as selector:
        selector.register(reader.socket, selectors.EVENT_READ)
        for publisher in unsent:
            selector.register(publisher, selectors.EVENT_READ | selectors.EVENT_WRITE)
        reader.socket.setblocking(False)

        while missing > 0:
            ready = selector.select(30)
            assert ready, "the flood stopped"
            for key, events in ready:
                with contextlib.suppress(BlockingIOError):
                    while missing > 0:
                        received = reader.socket.recv_into(unused, 0, socket.MSG_TRUNC)
                        assert received > 0, "the reader was cut off"
                        missing -= received

                if (publisher := key.fileobj) not in unsent:
                    continue
                if events & selectors.EVENT_READ:
                    assert b"error" not in publisher.recv(1 << 18)
                if events & selectors.EVENT_WRITE:
                    unsent[publisher] = unsent[publisher][publisher.send(unsent[publisher]) :]
                    if not unsent[publisher]:
                        selector.modify(publisher, selectors.EVENT_READ)

    reader.socket.settimeout(30)
    reader.send("ping")
    reader.expect("pong")


# Each kind is a body's size, and a number of groups for the reader to join.
def expect_reader_to_outlast_floods(kinds):
    for publisher_count in [1, 16, 64]:
        for body_size, group_count in kinds:
            print(f"{publisher_count} publishers, {body_size} bytes, {group_count} groups")
            with one_core(), new_server(memory="1G"):
                expect_reader_to_get_a_flood(publisher_count, body_size, group_count)
