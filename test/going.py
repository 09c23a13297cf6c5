#!/usr/bin/env python3
# Checks that the built server hands nothing to clients that have gone, however much they had.
import socket
import time

from fleets import LOADS, close, expect_fleet_to_be_handed_nothing, expect_soon
from harness import Client, new_server, publish, run

JOBS = [f"jobs - {n}" for n in range(1000)]


def fleet(count, pattern_count):
    return [
        Client("join w jobs", "sub health", *(f"sub device.{at}.{n}" for n in range(pattern_count)))
        for at in range(count)
    ]


def expect_stayer_to_get_everything(stayer, publisher):
    time.sleep(0.05)
    expect_soon(publisher, "ask 1000 health - up", "unheard")
    assert publish(publisher, JOBS) == {"sent 1"}
    stayer.send("ping")
    stayer.expect(*(f"msg w {job}" for job in JOBS), "pong")


def workers_that_have_closed_are_handed_nothing():
    for count, pattern_count in [(200, 300), (10, 9000)]:
        with new_server("1G"):
            stayer, publisher = Client("join w jobs"), Client()
            for worker in fleet(count, pattern_count):
                close(worker)
            expect_stayer_to_get_everything(stayer, publisher)


# Their subscriptions take nearly all of the room that 1G has.
def nor_are_workers_that_have_shut_their_sending_sides():
    with new_server("1G"):
        stayer, publisher, workers = Client("join w jobs"), Client(), fleet(200, 5000)
        for worker in workers:
            worker.socket.shutdown(socket.SHUT_WR)
        expect_stayer_to_get_everything(stayer, publisher)
        for worker in workers:
            worker.expect_end()


# slow/large_fleets.py has larger ones, and each way for each load.
def no_fleet_is_handed_anything_whatever_it_had():
    for load, way in zip(LOADS, ["bad line", "reset", "close", "close", "shut", "bad line"]):
        expect_fleet_to_be_handed_nothing(100, load, way)


def main():
    run(workers_that_have_closed_are_handed_nothing)
    run(nor_are_workers_that_have_shut_their_sending_sides)
    run(no_fleet_is_handed_anything_whatever_it_had)


main()
