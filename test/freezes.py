#!/usr/bin/env python3
# Checks that the built server goes on answering while a fleet of workers comes or goes.
import time

from harness import Client, new_server, publish, run, status


def expect_soon(client, line, *responses):
    start = time.monotonic()
    client.send(line)
    client.expect(*responses)
    assert time.monotonic() - start < 2, f"{line} took {time.monotonic() - start:.0f} s"


def await_status(client, wanted, group="w"):
    deadline = time.monotonic() + 120
    while True:
        start = time.monotonic()
        seen = status(client, group)
        assert time.monotonic() - start < 2, f"status took {time.monotonic() - start:.0f} s"
        if seen == wanted:
            return
        assert start < deadline, f"it's still {seen}"


def close(client):
    client.lines.close()
    client.socket.close()


def a_fleet_comes_and_goes():
    with new_server("1G"):
        workers = [Client() for _ in range(500)]
        publisher = Client("work 0 w jobs", "keep 60000 w", "leave w")
        assert publish(publisher, (f"jobs {n:x}" for n in range(400_000))) == {"sent 1"}
        for worker in workers:
            worker.send("work 1 w jobs")
        await_status(publisher, "group 500 500 399500")
        for worker in workers:
            close(worker)
        await_status(publisher, "group 0 0 399500")


def main():
    run(a_fleet_comes_and_goes)


main()
