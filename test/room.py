#!/usr/bin/env python3
# Checks that subscriptions and open questions leave room for messages in the built server's memory.
import itertools

from harness import Client, new_server, run

FULL = "error out_of_memory"


# Each of `hearers` reads a line for each question that's accepted.
def responses_to(client, commands, hearers=()):
    responses = []
    for start in range(0, len(commands), 500):
        some = commands[start : start + 500]
        client.send(*some)
        for _ in some:
            responses.append(client.read())
            if responses[-1].startswith("asked"):
                assert all(each.read().startswith("question") for each in hearers)
    return responses


# Adds clients until one is refused, and then one more. Keep the result, or they disconnect.
def fill(command_for, hearers=(), per_client=10_000):
    clients, numbers, refused = [], itertools.count(), 0
    while refused < 2:
        assert len(clients) < 200, "the bus never filled"
        clients.append(Client())
        commands = [command_for(next(numbers)) for _ in range(per_client)]
        responses = responses_to(clients[-1], commands, hearers)
        assert all(each in ["ok", FULL] or each.startswith("asked") for each in responses)
        refused += FULL in responses
    return clients


def longest(text):
    return str(text).ljust(255, "w")


def short_group(n):
    return f"join g{n} device.{n}"


def long_pattern(n):
    return f"sub {longest(n)}"


def a_bus_full_of_subscriptions_still_serves():
    for command_for in [short_group, long_pattern]:
        with new_server():
            worker, auditor, publisher = Client("join w jobs"), Client("sub jobs"), Client()
            assert responses_to(publisher, ["ask 600000 jobs -"], [worker, auditor]) == ["asked 1 2"]
            _others = fill(command_for)
            publisher.send("pub jobs - hi")
            publisher.expect("sent 2")
            worker.expect("msg w jobs - hi")
            auditor.expect("msg - jobs - hi")
            worker.do("reply 1 done", "join w jobs")
            auditor.do("sub jobs")
            publisher.send("ask 600000 jobs -")
            publisher.expect("answer 1 done", "asked 2 2")


def main():
    run(a_bus_full_of_subscriptions_still_serves)


main()
