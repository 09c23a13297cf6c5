#!/usr/bin/env python3
# Checks the limit, memory and speed of groups that hold copies, on the built server.
import time

from harness import Client, new_server, publish, run, status


# Finds by trial a key that `wanted` holds in w. Both members need room.
def key_held_by(wanted, other, publisher):
    for n in range(50):
        assert publish(publisher, [f"jobs k{n}"]) == {"sent 1"}
        wanted.send("ack w")
        if wanted.read() == f"msg w jobs k{n}":
            wanted.expect("ok")
            return f"k{n}"
        other.expect(f"msg w jobs k{n}")
        other.do("ack w")
    assert False, "it holds no key"


# The worker has no room, and each ack has to bring it the next of these.
def expect_for_acks(worker, jobs, group="w"):
    for start in range(0, len(jobs), 100):
        some = jobs[start : start + 100]
        worker.send(*[f"ack {group}"] * len(some))
        for job in some:
            worker.expect(f"msg {group} {job}", "ok")


def a_group_holds_up_to_its_limit():
    with new_server():
        a, b, publisher = Client("work 1 w jobs"), Client("work 1 w jobs"), Client()
        keyed, unkeyed = (f"jobs {key} " + "j" * 1_000_000 for key in [key_held_by(a, b, publisher), "-"])
        listener = Client("sub jobs")

        def send(job, count):
            for _ in range(count):
                assert publish(publisher, [job]) == {"sent 2"}
                listener.expect("msg - " + job)

        send(keyed, 1)
        a.expect("msg w " + keyed)
        send(keyed, 33)
        assert status(publisher) == "group 2 1 33"
        send(keyed, 1)
        a.expect("bye too_slow")
        assert status(b) == "group 1 0 0"

        send(unkeyed, 1)
        b.expect("msg w " + unkeyed)
        send(unkeyed, 34)
        b.expect("bye too_slow")
        assert status(listener) == "group 0 0 0"


def backlogs_are_dropped_before_anyone_is_refused():
    with new_server():
        workers = [Client(f"work 0 g{n} s{n}") for n in range(6)]
        healthy, publisher = Client(), Client()

        def job(worker, number):
            return f"s{worker} - " + str(number).ljust(1000, "j")

        for start in range(0, 25_000, 100):
            jobs = (job(n, start + at) for at in range(100) for n in range(6))
            assert publish(publisher, jobs) <= {"sent 0", "sent 1"}
            healthy.do(f"sub good.{start}")

        outcomes = [status(worker, f"g{n}") for n, worker in enumerate(workers)]
        assert set(outcomes) == {"bye too_slow", "group 1 0 25000"}, outcomes
        n = outcomes.index("group 1 0 25000")
        workers[n].send(f"work 100 g{n} s{n}")
        workers[n].expect(*(f"msg g{n} {job(n, at)}" for at in range(100)), "ok")
        expect_for_acks(workers[n], [job(n, at) for at in range(100, 25_000)], f"g{n}")


def the_largest_backlog_goes_first_whether_a_group_or_a_reader_has_it():
    for held, unread in [(30, 20), (20, 30)]:
        with new_server():
            worker, reader = Client("work 0 w held"), Client("sub unread", has_small_window=True)
            _small = [Client(f"work 0 g{n} s{n}") for n in range(2)]
            publisher = Client()
            for subject, count in [("held", held), ("unread", unread), ("s0", 10), ("s1", 10)]:
                assert publish(publisher, [f"{subject} - " + "j" * 1_000_000] * count, 1) == {"sent 1"}

            assert [status(publisher, f"g{n}") for n in range(2)] == ["group 1 0 10"] * 2
            assert status(worker) == ("bye too_slow" if held > unread else "group 1 0 20")
            assert publish(publisher, ["unread -"]) == {"sent 1" if held > unread else "sent 0"}


def a_paused_holder_holds_up_nobody_and_its_copies_follow_their_key():
    with new_server():
        a, b, publisher = Client("work 1 w jobs"), Client("work 1 w jobs"), Client()
        key = key_held_by(a, b, publisher)
        a.do("work 0 w jobs")
        keyed = [f"jobs {key} {n}" for n in range(200_000)]
        unkeyed = [f"jobs - {n}" for n in range(20_000)]
        assert publish(publisher, keyed + unkeyed) == {"sent 1"}
        b.expect("msg w " + unkeyed[0])
        expect_for_acks(b, unkeyed[1:])
        b.do("ack w")
        assert status(b) == "group 2 0 200000"

        a.do("leave w")
        b.expect("msg w " + keyed[0])
        expect_for_acks(b, keyed[1:])


def waiting_copies_dont_slow_a_pub_or_an_ack():
    # The best of several tries, since other work on the machine can only add to it.
    def best_time(action):
        times = []
        for _ in range(5):
            start = time.monotonic()
            action()
            times.append(time.monotonic() - start)
        return min(times)

    def times():
        return best_time(lambda: publish(publisher, jobs)), best_time(lambda: expect_for_acks(worker, jobs))

    with new_server("256M"):
        worker, publisher = Client("work 1 w j"), Client()
        jobs = [f"j {n if n % 2 else '-'}" for n in range(1000)]
        publish(publisher, ["j -"])
        worker.expect("msg w j -")
        usual = times()
        assert publish(publisher, jobs * 480) == {"sent 1"}
        for before, after in zip(usual, times()):
            assert after < 5 * before, f"it took {after / before:.0f} times as long"


def main():
    run(a_group_holds_up_to_its_limit)
    run(backlogs_are_dropped_before_anyone_is_refused)
    run(the_largest_backlog_goes_first_whether_a_group_or_a_reader_has_it)
    run(a_paused_holder_holds_up_nobody_and_its_copies_follow_their_key)
    run(waiting_copies_dont_slow_a_pub_or_an_ack)


main()
