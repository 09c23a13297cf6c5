#!/usr/bin/env python3
# Checks that the built server gets to a worker's acks, however busy its publishers keep it.
import contextlib
from concurrent.futures import ThreadPoolExecutor

from flood import expect_worker_to_outlast_flood, flood_worker, one_core
from harness import Client, new_server, run
from rings import expect_worker_to_outlast_workers


def a_worker_that_acknowledges_at_once_outlasts_eight_publishers():
    with one_core(max), new_server("1G"):
        worker = Client("work 100000 w jobs")
        assert flood_worker(worker, 800_000, 8, "jobs - hello", 100_000) == {"sent 1"}


# slow/worker_floods.py has more of these.
def any_worker_that_keeps_up_outlasts_a_flood():
    expect_worker_to_outlast_flood(500, limit=1000, body_size=100)
    expect_worker_to_outlast_flood(8, limit=200, body_size=100, result_size=200)
    expect_worker_to_outlast_flood(16, limit=200, body_size=20_000, result_size=20_000)
    expect_worker_to_outlast_flood(8, limit=1000, body_size=1000, group_count=4, result_size=1000)


def a_worker_outlasts_the_workers_that_feed_it():
    expect_worker_to_outlast_workers(10_000)
    expect_worker_to_outlast_workers(450_000, "pub third -", "pub third -")
    expect_worker_to_outlast_workers(10_000, "pub first -")


def publishers_dont_wait_for_a_worker_that_never_acknowledges():
    with new_server("1G"):
        worker = Client("work 1 w jobs")
        assert flood_worker(Client(), 0, 8, "jobs - hello", 100_000) == {"sent 1", "sent 0"}
        worker.expect("msg w jobs - hello", "bye too_slow")


# It always has input waiting, and now and then that's an ack.
def publishers_dont_wait_for_a_slow_worker_that_keeps_sending():
    def chatter():
        with contextlib.suppress(ConnectionError):
            while not farewell.done():
                worker.send(*["ping"] * 20_000, "ack w")

    with ThreadPoolExecutor() as pool, new_server("1G"):
        worker = Client("work 1 w jobs")
        farewell = pool.submit(lambda: next(line for line in worker.lines if line.startswith(b"bye")))
        pool.submit(chatter)
        assert flood_worker(Client(), 0, 8, "jobs - " + "j" * 1000, 10_000) == {"sent 1", "sent 0"}
        assert farewell.result() == b"bye too_slow\n"


def main():
    run(a_worker_that_acknowledges_at_once_outlasts_eight_publishers)
    run(any_worker_that_keeps_up_outlasts_a_flood)
    run(a_worker_outlasts_the_workers_that_feed_it)
    run(publishers_dont_wait_for_a_worker_that_never_acknowledges)
    run(publishers_dont_wait_for_a_slow_worker_that_keeps_sending)


main()
