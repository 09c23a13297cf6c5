#!/usr/bin/env python3
# Checks that the built server keeps its pace for workers that publish jobs for each other.
import time
from concurrent.futures import ThreadPoolExecutor

from harness import Client, new_server, publish, run, status
from rings import Worker, jobs_done_by_ring, work_for, work_until


# Each client sends its lines in one write, all at the same time. Returns their responses.
def responses_within_a_second(*scripts):
    def talk(client, lines):
        client.send(*lines)
        responses = []
        while len(responses) < len(lines):
            if not (line := client.read()).startswith("msg"):
                responses.append(line)
        return responses

    start = time.monotonic()
    with ThreadPoolExecutor() as pool:
        responses = list(pool.map(lambda script: talk(*script), scripts))
    assert time.monotonic() - start < 1, f"it took {time.monotonic() - start:.1f} s"
    return responses


def hand_out(publisher, group, subject, workers):
    assert publish(publisher, [f"{subject} - x"] * 2000 * len(workers)) == {"sent 1"}
    for worker in workers:
        worker.expect(*[f"msg {group} {subject} - x"] * 2000)


def two_workers_feed_their_own_group():
    with new_server("1G"):
        a, b, publisher = Client("join w jobs"), Client("join w jobs"), Client()
        hand_out(publisher, "w", "jobs", [a, b])
        lines = ["pub jobs - y", "ack w"] * 2000
        assert responses_within_a_second((a, lines), (b, lines)) == [["sent 1", "ok"] * 2000] * 2
        assert status(publisher) == "group 2 4000 0"


def two_workers_feed_each_others_groups():
    with new_server("1G"):
        a, b, publisher = Client("join w jobs"), Client("join r results"), Client()
        hand_out(publisher, "w", "jobs", [a])
        hand_out(publisher, "r", "results", [b])
        scripts = (a, ["pub results - y", "ack w"] * 2000), (b, ["pub jobs - y", "ack r"] * 2000)
        assert responses_within_a_second(*scripts) == [["sent 1", "ok"] * 2000] * 2
        assert status(publisher, "w") == status(publisher, "r") == "group 1 2000 0"


def a_reply_behind_such_lines_is_in_time():
    with new_server("1G"):
        a, b, publisher = Client("join w jobs", "sub health"), Client("join w jobs"), Client()
        hand_out(publisher, "w", "jobs", [a, b])
        publisher.send("ask 2000 health - up")
        publisher.expect("asked 1 1")
        a.expect("question 1 - health - up")
        lines = ["pub jobs - y", "ack w"] * 2000
        assert responses_within_a_second((a, lines + ["reply 1 yes"]), (b, lines))[0][-1] == "ok"
        publisher.expect("answer 1 yes", "closed 1 1")


def two_crawlers_do_at_least_half_as_much_as_one():
    def jobs_done_by(count):
        with new_server("1G"), ThreadPoolExecutor() as pool:
            workers, publisher = [Worker("w", "pub w - x") for _ in range(count)], Client()
            done = pool.submit(work_for, workers, 5)
            assert responses_within_a_second((publisher, ["pub w - x"] * 1000)) == [["sent 1"] * 1000]
            return done.result()

    alone, together = jobs_done_by(1), jobs_done_by(2)
    assert together >= alone / 2, f"{together} jobs, and {alone} alone"


# They usually do more than one worker alone. The fault that this looks for cost far more than a
# busy machine does.
def every_ring_keeps_its_pace_and_lets_an_outsider_in():
    alone = jobs_done_by_ring(1, 1, 1000)
    for ring in [(1, 8, 1000), (1, 100, 300_000), (2, 1, 2000, None), (2, 20, 300_000), (3, 1, 1000), (200, 1, 300)]:
        done = jobs_done_by_ring(*ring)
        assert done >= alone / 4, f"{ring} did {done} jobs, and one worker {alone}"


def another_group_gets_its_share_beside_eight_crawlers():
    with ThreadPoolExecutor() as pool, new_server("1G"):
        crawlers, publisher = [Worker("w", "pub w - x") for _ in range(8)], Client()
        other = Worker("other", limit=None)
        assert publish(publisher, ["w - x"] * 1000) == {"sent 1"}
        responses = pool.submit(publish, publisher, ["other - x"] * 50_000)
        work_until([*crawlers, other], lambda: responses.done())
        assert responses.result() == {"sent 1"} and other.jobs > max(each.jobs for each in crawlers)


def main():
    run(two_workers_feed_their_own_group)
    run(two_workers_feed_each_others_groups)
    run(a_reply_behind_such_lines_is_in_time)
    run(two_crawlers_do_at_least_half_as_much_as_one)
    run(every_ring_keeps_its_pace_and_lets_an_outsider_in)
    run(another_group_gets_its_share_beside_eight_crawlers)


main()
