#!/usr/bin/env python3
# Checks that the load which some clients put on the built server doesn't harm the others.
import time

from flood import expect_reader_to_outlast_floods
from harness import MAX_BODY, Client, new_server, run, starry


# TCP carries these with ease, even on a busy machine. slow/fast_floods.py has larger messages.
def a_reader_that_keeps_up_outlasts_any_flood():
    expect_reader_to_outlast_floods([(1, 30), (100, 30), (100, 7), (300, 3), (1000, 0)])


# The best of several tries, since other work on the machine can only add to it.
def time_to_publish(publisher, subject):
    times = []
    for _ in range(5):
        start = time.monotonic()
        publisher.send(*[f"pub {subject} -"] * 1000)
        publisher.expect(*["sent 0"] * 1000)
        times.append(time.monotonic() - start)
    return min(times)


def expect_no_slowdown_from(command_for):
    subjects = ["orders", "orders.new", "orders.eu.paid.card"]
    with new_server(memory="1G"):
        publisher = Client()
        usual = [time_to_publish(publisher, subject) for subject in subjects]
        others = [Client(*(command_for(n * 4 + at) for n in range(10_000))) for at in range(4)]
        for subject, before in zip(subjects, usual):
            slowdown = time_to_publish(publisher, subject) / before
            assert slowdown < 20, f"{len(others)} clients made {subject} {slowdown:.0f} times slower"


def subscriptions_dont_slow_the_subjects_that_they_dont_match():
    for pattern_for in [
        lambda n: f"orders.{n}.*",
        lambda n: starry(n),
        lambda n: starry(n, word_count=2 + n % 30) + f"{n}.>",
    ]:
        expect_no_slowdown_from(lambda n: f"sub {pattern_for(n)}")
        expect_no_slowdown_from(lambda n: f"join g{n} {pattern_for(n)}")


# Adds groups that share a subject until the bus is full, and sends to them all along the way.
def expect_all_copies_or_none(verb, name_size):
    with new_server():
        publisher, workers, outcomes = Client(), [], []
        while True:
            worker, at = Client(), len(workers)
            names = [f"{at}-{n}".ljust(name_size, "w") for n in range(5000)]
            worker.send(*(f"join {name} wide" for name in names))
            if {worker.read() for _ in names} != {"ok"}:
                break
            workers.append(worker)

            publisher.send(f"{verb} wide - {at}")
            response = publisher.read()
            outcomes.append(response != "error out_of_memory")
            if outcomes[-1]:
                assert response.endswith(f" {len(workers) * len(names)}"), response
                for each in workers:
                    assert all(each.read().endswith(f" wide - {at}") for _ in names)

        assert all(outcomes[:4]), "20,000 copies have to fit"
        for client in [publisher, *workers]:
            client.send("ping")
            client.expect("pong")


def a_message_is_sent_or_refused_however_many_copies_it_has():
    for verb in ["pub", "ask 600000"]:
        for name_size in [1, 255]:
            expect_all_copies_or_none(verb, name_size)


# Connects clients that each send these commands, until the bus is full.
def fill_bus(commands_for):
    clients = []
    while True:
        assert len(clients) < 500, "the bus never filled"
        commands = commands_for(len(clients))
        clients.append(Client())
        clients[-1].send(*commands)
        if "error out_of_memory" in [clients[-1].read() for _ in commands]:
            return clients


def expect_all_to_leave_a_full_bus(memory, commands_for):
    with new_server(memory):
        client = Client()
        stuck = [Client(f"sub stuck.{n}", has_small_window=True) for n in range(150)]
        leavers = fill_bus(lambda at: ["sub everyone", *commands_for(at)])
        for n in range(len(stuck)):  # These messages take the room that subscriptions leave.
            client.send(f"pub stuck.{n} - " + "s" * MAX_BODY)
            client.expect("sent 1")

        for leaver in leavers:
            leaver.send("goodbye")
            leaver.expect("bye bad_command")
        client.send("ask 1000 everyone -", "pub everyone -")
        client.expect("unheard", "sent 0")


def clients_can_leave_a_full_bus_whatever_they_hold():
    def patterns(at, word="z" * 7):
        return [starry(at * 10_000 + n).replace("z", word) for n in range(9_999)]

    for memory, commands_for in [
        ("384M", lambda _: [f"join g{n} s{n}" for n in range(9_999)]),
        ("128M", lambda _: [f"sub s{n}" for n in range(9_999)]),
        ("128M", lambda at: [f"sub {each}" for each in patterns(at)]),
        ("128M", lambda at: [f"join {each} {each}" for each in patterns(at)]),
        ("128M", lambda at: [f"join g{at} " + " ".join(patterns(at, word="z"))]),
    ]:
        expect_all_to_leave_a_full_bus(memory, commands_for)


def main():
    run(a_reader_that_keeps_up_outlasts_any_flood)
    run(subscriptions_dont_slow_the_subjects_that_they_dont_match)
    run(a_message_is_sent_or_refused_however_many_copies_it_has)
    run(clients_can_leave_a_full_bus_whatever_they_hold)


main()
