#!/usr/bin/env python3
# Checks that the built server goes on answering while many workers come or go, or questions end.
import time

from fleets import await_status, close, expect_fleet_to_freeze_nobody, expect_questions_to_freeze_nobody, expect_soon
from harness import Client, new_server, publish, run, status


def a_fleet_comes_and_goes():
    with new_server("1G"):
        workers = [Client() for _ in range(500)]
        publisher = Client("work 0 w jobs", "keep 60000 w", "leave w")
        assert publish(publisher, (f"jobs {n:x}" for n in range(400_000))) == {"sent 1"}
        for worker in workers:
            worker.send("work 1 w jobs")
        await_status(publisher, "group 500 500 399500")
        for worker in workers:
            close(worker)
        await_status(publisher, "group 0 0 399500")


# slow/large_fleets.py has larger ones, and more questions.
def no_fleet_freezes_the_bus_however_it_goes():
    expect_fleet_to_freeze_nobody(200, "leave", job_count=200_000, key_count=200_000)
    expect_fleet_to_freeze_nobody(500, "reset", job_count=100_000, key_count=100)
    expect_fleet_to_freeze_nobody(200, "bad line", job_count=2000, key_count=2000, group_count=50)


def a_reply_is_in_time_though_many_waiting_questions_end():
    with new_server("1G"):
        _workers = [Client("work 1 w jobs") for _ in range(500)]
        publisher, many, hearer, asker = Client(), Client(), Client("sub health"), Client()
        assert publish(publisher, (f"jobs a{n} x" for n in range(10_000))) == {"sent 1"}
        many.send(*(f"ask 600000 jobs q{n} x" for n in range(10_000)))
        many.expect(*(f"asked {n + 1} 1" for n in range(10_000)))
        assert publish(publisher, (f"jobs b{n} x" for n in range(10_000))) == {"sent 1"}
        expect_soon(asker, "ask 5000 health - up", "asked 10001 1")
        hearer.expect("question 10001 - health - up")

        close(many)
        time.sleep(0.05)
        expect_soon(hearer, "reply 10001 yes", "ok")
        asker.expect("answer 10001 yes", "closed 10001 1")
        assert status(publisher) == "group 500 500 19500"


def no_questions_freeze_the_bus_however_they_end():
    expect_questions_to_freeze_nobody(4, "reset", worker_count=1000)
    expect_questions_to_freeze_nobody(2, "deadline", worker_count=500)
    expect_questions_to_freeze_nobody(2, "unread", worker_count=500)
    expect_questions_to_freeze_nobody(2, "bad line", worker_count=2, group_count=30)


def main():
    run(a_fleet_comes_and_goes)
    run(no_fleet_freezes_the_bus_however_it_goes)
    run(a_reply_is_in_time_though_many_waiting_questions_end)
    run(no_questions_freeze_the_bus_however_they_end)


main()
