#!/usr/bin/env python3
# Checks that the load which some clients put on the built server doesn't harm the others.
import contextlib
import math
import os
import selectors
import socket
import time

from harness import MAX_BODY, Client, new_server, run


# Runs this script and its server on one core, so a busy machine can't hold up just the reader.
@contextlib.contextmanager
def one_core():
    cores = os.sched_getaffinity(0)
    os.sched_setaffinity(0, {min(cores)})
    try:
        yield
    finally:
        os.sched_setaffinity(0, cores)


# The publishers all send as fast as they can. The reader discards whatever it's sent before any of
# them sends more, which takes it almost no time. It gets a copy for each of its groups too.
def expect_reader_to_get_a_flood(publisher_count, body_size, group_count=0):
    groups = [f"g{n}" for n in range(group_count)]
    reader = Client("sub >", *(f"join {group} flood" for group in groups))
    message = "flood - " + "f" * body_size + "\n"
    line, copies = f"pub {message}".encode(), [f"msg {via} {message}" for via in ["-", *groups]]

    # This is four times what may wait for one client, where a copy counts as 64 bytes and its body.
    each = math.ceil((128 << 20) / ((64 + body_size) * len(copies) * publisher_count))
    missing = each * publisher_count * sum(map(len, copies))

    lines, unused = memoryview(line * each), bytearray(8 << 20)
    unsent = {Client().socket: lines for _ in range(publisher_count)}
    with selectors.DefaultSelector() as selector:
        selector.register(reader.socket, selectors.EVENT_READ)
        for publisher in unsent:
            selector.register(publisher, selectors.EVENT_READ | selectors.EVENT_WRITE)
        reader.socket.setblocking(False)

        while missing > 0:
            ready = selector.select(30)
            assert ready, "the flood stopped"
            for key, events in ready:
                with contextlib.suppress(BlockingIOError):
                    while missing > 0:
                        received = reader.socket.recv_into(unused, 0, socket.MSG_TRUNC)
                        assert received > 0, "the reader was cut off"
                        missing -= received

                if (publisher := key.fileobj) not in unsent:
                    continue
                if events & selectors.EVENT_READ:
                    assert b"error" not in publisher.recv(1 << 18)
                if events & selectors.EVENT_WRITE:
                    unsent[publisher] = unsent[publisher][publisher.send(unsent[publisher]) :]
                    if not unsent[publisher]:
                        selector.modify(publisher, selectors.EVENT_READ)

    reader.socket.settimeout(30)
    reader.send("ping")
    reader.expect("pong")


def a_reader_that_keeps_up_outlasts_any_flood():
    for publisher_count in [1, 16, 64]:
        for body_size, group_count in [(100, 30), (1000, 0), (1000, 7), (30_000, 0), (MAX_BODY, 0)]:
            print(f"{publisher_count} publishers, {body_size} bytes, {group_count} groups")
            with one_core(), new_server(memory="1G"):
                expect_reader_to_get_a_flood(publisher_count, body_size, group_count)


# Each number puts the stars in different places.
def starry(number, word_count=32):
    return ".".join("*" if number >> at & 1 else "z" for at in range(word_count - 1)) + ".z"


# The best of several tries, since other work on the machine can only add to it.
def time_to_publish(publisher, subject):
    times = []
    for _ in range(5):
        start = time.monotonic()
        publisher.send(*[f"pub {subject} -"] * 1000)
        publisher.expect(*["sent 0"] * 1000)
        times.append(time.monotonic() - start)
    return min(times)


def expect_no_slowdown_from(command_for):
    subjects = ["orders", "orders.new", "orders.eu.paid.card"]
    with new_server(memory="1G"):
        publisher = Client()
        usual = [time_to_publish(publisher, subject) for subject in subjects]
        others = [Client(*(command_for(n * 4 + at) for n in range(10_000))) for at in range(4)]
        for subject, before in zip(subjects, usual):
            slowdown = time_to_publish(publisher, subject) / before
            assert slowdown < 20, f"{len(others)} clients made {subject} {slowdown:.0f} times slower"


def subscriptions_dont_slow_the_subjects_that_they_dont_match():
    for pattern_for in [
        lambda n: f"orders.{n}.*",
        lambda n: starry(n),
        lambda n: starry(n, word_count=2 + n % 30) + f"{n}.>",
    ]:
        expect_no_slowdown_from(lambda n: f"sub {pattern_for(n)}")
        expect_no_slowdown_from(lambda n: f"join g{n} {pattern_for(n)}")


# Adds groups that share a subject until the bus is full, and sends to them all along the way.
def expect_all_copies_or_none(verb, name_size):
    with new_server():
        publisher, workers, outcomes = Client(), [], []
        while True:
            worker, at = Client(), len(workers)
            names = [f"{at}-{n}".ljust(name_size, "w") for n in range(5000)]
            worker.send(*(f"join {name} wide" for name in names))
            if {worker.read() for _ in names} != {"ok"}:
                break
            workers.append(worker)

            publisher.send(f"{verb} wide - {at}")
            response = publisher.read()
            outcomes.append(response != "error out_of_memory")
            if outcomes[-1]:
                assert response.endswith(f" {len(workers) * len(names)}"), response
                for each in workers:
                    assert all(each.read().endswith(f" wide - {at}") for _ in names)

        assert all(outcomes[:4]), "20,000 copies have to fit"
        for client in [publisher, *workers]:
            client.send("ping")
            client.expect("pong")


def a_message_is_sent_or_refused_however_many_copies_it_has():
    for verb in ["pub", "ask 600000"]:
        for name_size in [1, 255]:
            expect_all_copies_or_none(verb, name_size)


# Connects clients that each send these commands, until the bus is full.
def fill_bus(commands_for):
    clients = []
    while True:
        assert len(clients) < 500, "the bus never filled"
        commands = commands_for(len(clients))
        clients.append(Client())
        clients[-1].send(*commands)
        if "error out_of_memory" in [clients[-1].read() for _ in commands]:
            return clients


def expect_all_to_leave_a_full_bus(memory, commands_for):
    with new_server(memory):
        client = Client()
        for leaver in fill_bus(lambda at: ["sub everyone", *commands_for(at)]):
            leaver.send("goodbye")
            leaver.expect("bye bad_command")
        client.send("ask 1000 everyone -", "pub everyone -")
        client.expect("unheard", "sent 0")


def clients_can_leave_a_full_bus_whatever_they_hold():
    def patterns(at, word="z" * 7):
        return [starry(at * 10_000 + n).replace("z", word) for n in range(9_999)]

    for memory, commands_for in [
        ("256M", lambda _: [f"join g{n} s{n}" for n in range(9_999)]),
        ("128M", lambda _: [f"sub s{n}" for n in range(9_999)]),
        ("128M", lambda at: [f"sub {each}" for each in patterns(at)]),
        ("128M", lambda at: [f"join {each} {each}" for each in patterns(at)]),
        ("128M", lambda at: [f"join g{at} " + " ".join(patterns(at, word="z"))]),
    ]:
        expect_all_to_leave_a_full_bus(memory, commands_for)


def main():
    run(a_reader_that_keeps_up_outlasts_any_flood)
    run(subscriptions_dont_slow_the_subjects_that_they_dont_match)
    run(a_message_is_sent_or_refused_however_many_copies_it_has)
    run(clients_can_leave_a_full_bus_whatever_they_hold)


main()
