#!/usr/bin/env python3
# Checks the limit, memory and speed of groups that have no members, on the built server.
import os
import time

from harness import Client, new_server, publish, run, status


# Starts these groups, each given as its name and patterns, and leaves them with no members.
def keep(groups, ms=60_000):
    commands = []
    for group in groups:
        name = group.split()[0]
        commands += [f"join {group}", f"keep {ms} {name}", f"leave {name}"]
    return Client(*commands)


def a_kept_group_ends_past_its_limit():
    with new_server():
        listener, worker, publisher = Client("sub jobs"), keep(["w jobs"]), Client()

        def send(number, copies):
            job = f"jobs k{number} " + "j" * 1_000_000
            assert publish(publisher, [job]) == {f"sent {copies}"}
            listener.expect("msg - " + job)

        for n in range(33):
            send(n, copies=2)
        assert status(publisher) == "group 0 0 33"
        send(33, copies=2)
        assert status(publisher) == "group 0 0 0"
        send(34, copies=1)
        worker.send("ping")
        worker.expect("pong")


# Half of the kept group's copies have keys, and neither half is as large as the other backlog.
def a_kept_group_is_ranked_by_all_that_it_holds():
    for kept, other in [(30, 20), (20, 30)]:
        for has_group in [True, False]:
            with new_server():
                _slow = Client("work 0 o other" if has_group else "sub other", has_small_window=True)
                _small = [Client(f"work 0 g{n} s{n}") for n in range(2)]
                publisher = keep(["w jobs", "empty nothing"])
                loads = [("jobs -", kept // 2), ("jobs k", kept // 2), ("other -", other), ("s0 -", 10), ("s1 -", 10)]
                for address, count in loads:
                    assert publish(publisher, [f"{address} " + "j" * 1_000_000] * count, 1) == {"sent 1"}

                assert [status(publisher, f"g{n}") for n in range(2)] == ["group 1 0 10"] * 2
                assert status(publisher) == ("group 0 0 0" if kept > other else "group 0 0 20")
                assert publish(publisher, ["jobs -"]) == {"sent 0" if kept > other else "sent 1"}
                assert publish(publisher, ["other -"]) == {"sent 1" if kept > other else "sent 0"}
                assert publish(publisher, ["nothing -"]) == {"sent 1"}


# The kept groups share their messages, so each has a large backlog but frees very little.
def many_kept_groups_give_way_quickly():
    with new_server("512M"):
        start = time.monotonic()
        publisher = keep([f"g{n} j" for n in range(50_000)] + [f"idle{n} i" for n in range(50_000)])
        time_to_start = time.monotonic() - start
        _workers = Client(*(f"work 0 w{n} s{n}" for n in range(60)))
        assert publish(publisher, ["j - " + "j" * 1_000_000] * 8, 1) == {"sent 50000"}

        # The workers' backlogs stay smaller, so they're only dropped once all of those have gone.
        start, jobs = time.monotonic(), (f"s{n % 60} - " + "s" * 1_000_000 for n in range(7 * 60))
        assert any(publish(publisher, [job]) == {"sent 0"} for job in jobs)
        ratio = (time.monotonic() - start) / time_to_start
        assert publish(publisher, ["j -"]) == {"sent 0"}
        assert ratio < 5, f"ending them took {ratio:.0f} times as long as starting them"


# The copies, each with its own key, nearly fill the group or the memory. Ballast takes the rest.
def expect_takeover_on_a_full_bus(memory, group, count):
    # Returns how much ballast it took for the group to end, if it did.
    def fill(ballast_count):
        workers = [Client(f"work 0 {group} j", f"keep 60000 {group}") for _ in range(3)]
        assert publish(publisher, jobs) == {"sent 1"}
        for worker in workers:
            worker.do(f"leave {group}")
        for n in range(ballast_count):
            publish(publisher, [f"b{n % 8} - " + "b" * 100_000])
            if status(publisher, group) != f"group 0 0 {count}":
                return n

    jobs = [f"j {n:x}" for n in range(count)]
    ballast = [f"work 0 b{n} b{n}" for n in range(8)]
    with new_server(memory):
        publisher = Client(*ballast)
        too_many = fill(5000)

    with new_server(memory):
        publisher, heir = Client(*ballast), Client()
        assert fill(too_many - 10) is None
        heir.send(f"join {group} j")
        heir.expect(*(f"msg {group} {job}" for job in jobs), "ok")


def the_next_worker_gets_everything_however_full_the_bus_is():
    expect_takeover_on_a_full_bus("128M", "w", 300_000)
    expect_takeover_on_a_full_bus("128M", "w" * 255, 103_000)
    expect_takeover_on_a_full_bus("192M", "w", 470_000)


def resident_mb(server):
    with open(f"/proc/{server.pid}/statm") as numbers:
        return int(numbers.read().split()[1]) * os.sysconf("SC_PAGE_SIZE") >> 20


def an_idle_bus_frees_what_a_group_held():
    with new_server() as server:
        worker = Client("work 0 w jobs", "keep 500 w")
        assert publish(worker, ["jobs - " + "j" * 1000] * 30_000) == {"sent 1"}
        assert resident_mb(server) > 30
        worker.do("leave w")
        deadline = time.monotonic() + 20
        while resident_mb(server) > 15:
            assert time.monotonic() < deadline, "the memory wasn't freed"
            time.sleep(0.1)


def workers_that_come_and_go_use_up_no_memory():
    with new_server() as server:
        name = "w" * 255
        worker = keep([f"{name} jobs"])
        for _ in range(100):
            worker.do(*[f"join {name} jobs", f"leave {name}"] * 1000)
        assert resident_mb(server) < 15


def main():
    run(a_kept_group_ends_past_its_limit)
    run(a_kept_group_is_ranked_by_all_that_it_holds)
    run(many_kept_groups_give_way_quickly)
    run(the_next_worker_gets_everything_however_full_the_bus_is)
    run(an_idle_bus_frees_what_a_group_held)
    run(workers_that_come_and_go_use_up_no_memory)


main()
