#!/usr/bin/env python3
# Checks that the built server has the memory to move, hand out or drop the most copies that can wait.
from harness import Client, new_server, publish, run, status


# `count` copies nearly fill the group or the memory, and others take the rest of the memory. Every
# copy has its own key, so a change of members moves as many as it can.
def expect_workers_to_manage_on_a_full_bus(memory, group, count):
    # Returns how much ballast it took for a backlog to be dropped, if one was.
    def fill(publisher, ballast_count):
        assert publish(publisher, jobs) == {"sent 1"}
        for n in range(ballast_count):
            publish(publisher, [f"b{n % 8} - " + "b" * 100_000])
            if status(publisher, group) != f"group 3 0 {count}":
                return n

    jobs = [f"j {n:x}" for n in range(count)]
    ballast = [f"work 0 b{n} b{n}" for n in range(8)]
    with new_server(memory):
        _workers = [Client(f"work 0 {group} j") for _ in range(3)]
        too_many = fill(Client(*ballast), 5000)

    with new_server(memory):
        workers, publisher = [Client(f"work 0 {group} j") for _ in range(3)], Client(*ballast)
        assert fill(publisher, too_many - 10) is None
        workers[0].do(f"leave {group}")

    # Moving copies leaves pages partly used, so the backlog needs a few MB to spare to outlast that.
    with new_server(memory):
        first, second, third = (Client(f"work 0 {group} j") for _ in range(3))
        publisher = Client(*ballast)
        assert fill(publisher, too_many - 80) is None
        first.do(f"leave {group}")
        second.send("goodbye")
        second.expect("bye bad_command")
        assert status(third, group) == f"group 1 0 {count}"
        third.send(f"work 1000000 {group} j")
        third.expect(*(f"msg {group} {job}" for job in jobs), "ok")
        third.do(f"ack {group}")


def workers_can_leave_and_take_everything_however_full_the_bus_is():
    expect_workers_to_manage_on_a_full_bus("128M", "w", 300_000)
    expect_workers_to_manage_on_a_full_bus("128M", "w" * 255, 103_000)
    expect_workers_to_manage_on_a_full_bus("192M", "w", 470_000)


# The groups share their messages, so there are far more copies than one change could move.
def a_worker_can_leave_many_full_groups():
    for group_count, job_count in [(10_000, 30), (20, 40_000)]:
        with new_server():
            groups = [str(n).ljust(100, "w") for n in range(group_count)]
            leaver, publisher = Client(*(f"work 0 {each} j" for each in groups)), Client()
            heirs = [Client(*(f"work 0 {each} j" for each in groups[n::20])) for n in range(20)]
            assert publish(publisher, (f"j {n}" for n in range(job_count))) == {f"sent {group_count}"}
            leaver.send("goodbye")
            leaver.expect("bye bad_command")
            assert status(publisher, groups[-1]) == f"group 1 0 {job_count}"
            heirs[0].send(f"work 1000000 {groups[0]} j")
            heirs[0].expect(*(f"msg {groups[0]} j {n}" for n in range(job_count)), "ok")


# These groups' copies fill the memory, and each message changes all of their backlogs.
def a_message_waits_in_as_many_groups_as_it_could_be_sent_to():
    for verb in ["pub", "ask 600000"]:
        with new_server():
            names = [str(n).ljust(255 if verb == "pub" else 1, "w") for n in range(15_000)]
            workers = [Client(*(f"work 0 {name} j" for name in names[n::15])) for n in range(15)]
            publisher = Client()
            for n in range(200):
                publisher.send(f"{verb} j -")
                copies = int(publisher.read().split()[-1])

                # If a message leaves memory short, the next line drops a backlog. Don't stop at that one.
                if n + 1 >= (100 if verb == "pub" else 10):
                    if sum(status(publisher, name) != "group 0 0 0" for name in names[:15]) * 1000 >= copies:
                        break
            outcomes = [status(worker, name) for worker, name in zip(workers, names)]
            assert outcomes.count(f"group 1 0 {n + 1}") * 1000 == copies > 0
            assert outcomes.count("bye too_slow") * 1000 == len(names) - copies


def the_most_waiting_questions_end_with_their_asker():
    with new_server():
        worker, asker = Client(*(f"work 0 g{n} q" for n in range(20))), Client()
        asker.send(*["ask 600000 q -", "pub q -"] * 10_000)
        for n in range(10_000):
            asker.expect(f"asked {n + 1} 20", "sent 20")
        asker.send("goodbye")
        asker.expect("bye bad_command")
        assert {status(worker, f"g{n}") for n in range(20)} == {"group 1 0 10000"}


def main():
    run(workers_can_leave_and_take_everything_however_full_the_bus_is)
    run(a_worker_can_leave_many_full_groups)
    run(a_message_waits_in_as_many_groups_as_it_could_be_sent_to)
    run(the_most_waiting_questions_end_with_their_asker)


main()
