#!/usr/bin/env python3
# Checks that the built server goes on answering while a fleet of workers comes or goes.
from fleets import await_status, close, expect_fleet_to_freeze_nobody
from harness import Client, new_server, publish, run


def a_fleet_comes_and_goes():
    with new_server("1G"):
        workers = [Client() for _ in range(500)]
        publisher = Client("work 0 w jobs", "keep 60000 w", "leave w")
        assert publish(publisher, (f"jobs {n:x}" for n in range(400_000))) == {"sent 1"}
        for worker in workers:
            worker.send("work 1 w jobs")
        await_status(publisher, "group 500 500 399500")
        for worker in workers:
            close(worker)
        await_status(publisher, "group 0 0 399500")


# slow/large_fleets.py has larger ones.
def no_fleet_freezes_the_bus_however_it_goes():
    expect_fleet_to_freeze_nobody(200, "leave", job_count=200_000, key_count=200_000)
    expect_fleet_to_freeze_nobody(500, "reset", job_count=100_000, key_count=100)
    expect_fleet_to_freeze_nobody(200, "bad line", job_count=2000, key_count=2000, group_count=50)


def main():
    run(a_fleet_comes_and_goes)
    run(no_fleet_freezes_the_bus_however_it_goes)


main()
